// How one list differs from what it was. Positions count from 0, `from` is a position in the old
// list, and `to` is one in the new list.
import ./hits { Hit, ItemId }

pub data Exit { id: ItemId, from: Size }
pub data Move { id: ItemId, from: Size, to: Size }
pub data Entry<T: Owned> { hit: Hit<T>, to: Size }

// Each of the three is in order of position. A hit that's only pushed up or down has moved too.
pub data Changes<T: Owned> { exits: List<Exit>, moves: List<Move>, entries: List<Entry<T>> }

// Compares two lists that are both in order of rank, by merging them.
pub fn Changes.between(before: [Hit<T>], after: [Hit<T>]) -> Changes<T> {
  var changes = Changes<T> { exits: [], moves: [], entries: [] }, from = 0, to = 0
  while from < before.size or to < after.size {
    if to == after.size or (from < before.size and before[from].outranks(after[to])) {
      changes.exits.push(Exit { id: before[from].id, from })
      from += 1
    } else if from == before.size or after[to].outranks(before[from]) {
      changes.entries.push(Entry { hit: after[to], to })
      to += 1
    } else {
      if from != to { changes.moves.push(Move { id: before[from].id, from, to }) }
      from += 1
      to += 1
    }
  }

  changes
}

// Turns a copy of the old list into the new one. The moves aren't needed for that, since they
// follow from the removals and insertions.
pub fn Changes.replay(self, edit list: List<Hit<T>>) {
  for exit in reverse @exits { _ = list.remove(exit.from) }
  for entry in @entries { list.insert(entry.to, entry.hit) }
}
