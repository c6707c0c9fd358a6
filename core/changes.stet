// How one list differs from what it was. Positions count from 0, `from` is a position in the old
// list, and `to` is one in the new list.
import ./hits { Hit, ItemId, is_better, is_ranked }

part changes_proofs

pub data Exit { id: ItemId, from: Size }
pub data Move { id: ItemId, from: Size, to: Size }
pub data Entry<T: Owned> { hit: Hit<T>, to: Size }

// Each of the three is in order of position. A hit that's only pushed up or down has moved too.
pub data Changes<T: Owned> { exits: List<Exit>, moves: List<Move>, entries: List<Entry<T>> }

// The changes weren't made from this list, perhaps because an update was skipped or repeated.
pub data ChangesDoNotFit {}

ChangesDoNotFit is Shown {
  fn text(self) -> Text { "the changes don't fit the list" }
}

// Compares two lists that are both in order of rank, by merging them.
internal fn Changes.between(before: [Hit<T>], after: [Hit<T>]) -> Changes<T> {
  proved require are_comparable(before, after)
  claim result.describe(before, after)

  var changes = Changes<T> { exits: [], moves: [], entries: [] }, from = 0, to = 0
  spec var stayers = before[..0]
  while from < before.size or to < after.size {
    invariant identical(without_exits(before[..from], changes.exits), some(stayers))
    invariant identical(with_entries(stayers, changes.entries), some(after[..to]))

    // Whatever has been merged from either list outranks all that's left of the other.
    invariant every i in 0..from {
      every j in to..after.size { is_better(before[i], after[j]) }
    }

    invariant every j in 0..to {
      every i in from..before.size { is_better(after[j], before[i]) }
    }

    // The changes so far all happened, and no move has been left out.
    invariant changes.are_real(before, after) and changes.has_moves_up_to(from, before, after)
    invariant changes.are_in_order()
    invariant from - changes.exits.size == to - changes.entries.size
    invariant every move in changes.moves {
      move.from < from
        and move.to < to
        and ends_up_at(move.from, move.to, changes.exits, changes.entries)
    }

    invariant every at in 0..from {
      (any exit in changes.exits { exit.from == at })
        or (any move in changes.moves { move.from == at })
        or (at < to and ends_up_at(at, at, changes.exits, changes.entries))
    }

    prove ends_up_at(from, to, changes.exits, changes.entries)
    if to == after.size or (from < before.size and before[from].outranks(after[to])) {
      changes.exits.push(Exit { id: before[from].id, from })
      from += 1
    } else if from == before.size or after[to].outranks(before[from]) {
      changes.entries.push(Entry { hit: after[to], to })
      to += 1
    } else {
      proof exits_ignore_rest(before[..from], changes.exits, [before[from]])
      proof entries_ignore_rest(stayers, changes.entries, [before[from]])
      spec stayers = stayers + [before[from]]
      if from != to { changes.moves.push(Move { id: before[from].id, from, to }) }
      from += 1
      to += 1
    }
  }

  proof real_changes_have_right_ids(changes, before, after)
  changes
}

// Turns a copy of the old list into the new one. If the changes don't fit the list, it fails and
// leaves the list as it was.
pub fn Changes.replay(self, edit list: List<Hit<T>>) fails ChangesDoNotFit {
  claim never panics
  claim terminates
  claim succeeds == @fit(old list)
  claim if succeeds { @turns(old list, list) } else { identical(list, old list) }

  if not (@are_sorted() and @have_right_ids(list)) { fail ChangesDoNotFit {} }
  if @moves.any(move => move.from == move.to) { fail ChangesDoNotFit {} }
  list = @applied_to(list) else fail ChangesDoNotFit {}
}

fn Changes.are_sorted(self) -> Bool {
  claim result == @are_in_order()

  is_rising(@exits.map(exit => exit.from))
    and is_rising(@moves.map(move => move.from))
    and is_rising(@moves.map(move => move.to))
    and is_rising(@entries.map(entry => entry.to))
}

fn is_rising(positions: [Size]) -> Bool {
  claim result == every j in 0..positions.size {
    every i in 0..j { positions[i] < positions[j] }
  }

  for i in 1..positions.size {
    if positions[i - 1] >= positions[i] { return false }
  }

  true
}

fn Changes.have_right_ids(self, list: [Hit<T>]) -> Bool {
  claim result == (@give_no_id_twice() and @agree_on_ids(list))

  entering = @entries.map(entry => entry.hit.id)
  new_ids = Set.of(entering)
  @exits.all(exit => list.get(exit.from)?.id == exit.id)
    and @moves.all(move => list.get(move.from)?.id == move.id)
    and list.all(hit => not new_ids.has(hit.id))
    and are_distinct(@exits.map(exit => exit.id) + @moves.map(move => move.id) + entering)
}

fn are_distinct(ids: [ItemId]) -> Bool {
  claim result == every j in 0..ids.size {
    every i in 0..j { ids[i] != ids[j] }
  }

  var seen = Set<ItemId>()
  for id in ids {
    if not seen.add(id) { return false }
  }

  true
}

// Builds the new list in one pass. Returns none if a hit wouldn't stand where the changes say.
fn Changes.applied_to(self, before: [Hit<T>]) -> List<Hit<T>>? {
  proved require @are_in_order(), @give_no_id_twice(), @agree_on_ids(before)
  claim (result is not none) == @agree_on_positions(before.size)
  claim if result is some(after) { @turns(before, after) }

  var after = List<Hit<T>>(), from = 0, exited = 0, moved = 0, entered = 0
  spec var stayers = before[..0]
  while from < before.size or entered < @entries.size {
    invariant 0 <= from <= before.size and from - exited == after.size - entered
    invariant 0 <= exited <= @exits.size
      and 0 <= moved <= @moves.size
      and 0 <= entered <= @entries.size
    invariant every i, exit in @exits { (i < exited) == (exit.from < from) }
    invariant every i, move in @moves { (i < moved) == (move.from < from) }
    invariant every i, entry in @entries { (i < entered) == (entry.to < after.size) }
    invariant every move in @moves[..moved] { ends_up_at(move.from, move.to, @exits, @entries) }
    invariant every at in 0..from {
      (any exit in @exits { exit.from == at })
        or (any move in @moves { move.from == at })
        or ends_up_at(at, at, @exits, @entries)
    }

    invariant identical(without_exits(before[..from], @exits[..exited]), some(stayers))
    invariant identical(with_entries(stayers, @entries[..entered]), some(after[..]))

    to = after.size
    prove exits_above(from, @exits) == exited and entries_above(to, @entries) == entered
    if @entries.get(entered) is some(entry) and entry.to == to {
      after.push(entry.hit)
      entered += 1
    } else if @exits.get(exited)?.from == from {
      exited += 1
      from += 1
    } else if from == before.size {
      // The next entry is past the end.
      prove exited == @exits.size
      prove entries_above(to + 1, @entries) == entered
      proof entries_need_room(to + 1, before.size - @exits.size + @entries.size, @entries)
      return none
    } else {
      hit = before[from]
      prove ends_up_at(from, to, @exits, @entries)
      if @moves.get(moved) is some(move) and move.from == from {
        proof ends_up_in_one_place(from, to, move.to, @exits, @entries)
        if move.to != to { return none }
        moved += 1
      } else if from != to {
        proof ends_up_in_one_place(from, to, from, @exits, @entries)
        return none
      }

      proof exits_ignore_rest(before[..from], @exits[..exited], [hit])
      proof entries_ignore_rest(stayers, @entries[..entered], [hit])
      spec stayers = stayers + [hit]
      after.push(hit)
      from += 1
    }
  }

  after
}

// The claims are written in terms of these definitions.

// Whether these are exactly the changes from one list to the other.
pub spec fn Changes.describe(self, before: [Hit<T>], after: [Hit<T>]) -> Bool {
  @fit(before)
    and @turns(before, after)
    and @are_real(before, after)
    and @has_moves_up_to(before.size, before, after)
    and @are_in_order()
}

// Whether the changes can be replayed on the list. Either may have been built by hand.
pub spec fn Changes.fit(self, list: [Hit<T>]) -> Bool {
  @are_in_order()
    and @give_no_id_twice()
    and (every move in @moves { move.from != move.to })
    and @agree_on_ids(list)
    and @agree_on_positions(list.size)
}

spec fn Changes.give_no_id_twice(self) -> Bool {
  ids = @exits.map(exit => exit.id)
    + @moves.map(move => move.id)
    + @entries.map(entry => entry.hit.id)
  every j in 0..ids.size {
    every i in 0..j { ids[i] != ids[j] }
  }
}

// Whether each exit and each move finds its id at `from`, and each entry's id is new to the list.
spec fn Changes.agree_on_ids(self, list: [Hit<T>]) -> Bool {
  (every exit in @exits { exit.from < list.size and list[exit.from].id == exit.id })
    and (every move in @moves { move.from < list.size and list[move.from].id == move.id })
    and (every entry in @entries {
      every hit in list { hit.id != entry.hit.id }
    })
}

// Whether, with the exits removed from a list of this size and the entries put in, each entry and
// each move stands at its `to`, and every other hit stands where it stood.
spec fn Changes.agree_on_positions(self, size: Int) -> Bool {
  (every entry in @entries { entry.to < size - @exits.size + @entries.size })
    and (every move in @moves { ends_up_at(move.from, move.to, @exits, @entries) })
    and (every from in 0..size {
      (any exit in @exits { exit.from == from })
        or (any move in @moves { move.from == from })
        or ends_up_at(from, from, @exits, @entries)
    })
}

// Whether a hit that stays goes from one position to the other. It does if no entry takes the new
// one, and as many of the hits that stay are above it there as before.
spec fn ends_up_at<T: Owned>(from: Int, to: Int, exits: [Exit], entries: [Entry<T>]) -> Bool {
  (every entry in entries { entry.to != to })
    and from - exits_above(from, exits) == to - entries_above(to, entries)
}

spec fn exits_above(position: Int, exits: [Exit]) -> Int {
  exits.count(exit => exit.from < position)
}

spec fn entries_above<T: Owned>(position: Int, entries: [Entry<T>]) -> Int {
  entries.count(entry => entry.to < position)
}

pub spec fn Changes.are_empty(self) -> Bool {
  @exits.size == 0 and @moves.size == 0 and @entries.size == 0
}

// Whether the changes of each kind are in order of position, with none of them twice.
pub spec fn Changes.are_in_order(self) -> Bool {
  (every j in 0..@exits.size {
    every i in 0..j { @exits[i].from < @exits[j].from }
  })
    and (every j in 0..@moves.size {
      every i in 0..j {
        @moves[i].from < @moves[j].from and @moves[i].to < @moves[j].to
      }
    })
    and (every j in 0..@entries.size {
      every i in 0..j { @entries[i].to < @entries[j].to }
    })
}

// Whether replaying the changes on one list gives the other, with every position in range.
pub spec fn Changes.turns(self, before: [Hit<T>], after: [Hit<T>]) -> Bool {
  without_exits(before, @exits) is some(stayers)
    and identical(with_entries(stayers, @entries), some(after))
}

// Whether each hit that's said to have left, moved or entered did so, at the positions given.
pub spec fn Changes.are_real(self, before: [Hit<T>], after: [Hit<T>]) -> Bool {
  (every exit in @exits {
    exit.from < before.size
      and before[exit.from].id == exit.id
      and not includes(after, before[exit.from])
  })
    and (every move in @moves {
      move.from < before.size
        and move.to < after.size
        and move.from != move.to
        and before[move.from].id == move.id
        and identical(before[move.from], after[move.to])
    })
    and (every entry in @entries {
      entry.to < after.size
        and identical(after[entry.to], entry.hit)
        and not includes(before, entry.hit)
    })
}

// Whether each of the first `count` old hits that has a new position is among the moves.
pub spec fn Changes.has_moves_up_to(self, count: Int, before: [Hit<T>], after: [Hit<T>]) -> Bool {
  every from in 0..min(count, before.size) {
    every to in 0..after.size {
      if from != to and identical(before[from], after[to]) {
        any move in @moves { move.from == from and move.to == to }
      }
    }
  }
}

// Whether two hits with the same id are always the same hit.
pub spec fn are_consistent<T: Owned>(before: [Hit<T>], after: [Hit<T>]) -> Bool {
  every a in before {
    every b in after { a.id != b.id or identical(a, b) }
  }
}

spec fn includes<T: Owned>(list: [Hit<T>], hit: Hit<T>) -> Bool {
  any other in list { identical(other, hit) }
}

spec fn without_exits<T: Owned>(list: [Hit<T>], exits: [Exit]) -> [Hit<T>]? {
  decreases exits.size
  claim if result is some(left) { left.size == list.size - exits.size }

  exit = exits.last() else return list
  if exit.from >= list.size { return none }
  without_exits(list[..exit.from] + list[exit.from + 1..], exits[..exits.size - 1])
}

spec fn with_entries<T: Owned>(list: [Hit<T>], entries: [Entry<T>]) -> [Hit<T>]? {
  entry = entries.last() else return list
  so_far = try with_entries(list, entries[..entries.size - 1])
  if entry.to > so_far.size { return none }
  so_far[..entry.to] + [entry.hit] + so_far[entry.to..]
}

// Whether they could be the same list at two times.
pub spec fn are_comparable<T: Owned>(before: [Hit<T>], after: [Hit<T>]) -> Bool {
  is_ranked(before)
    and is_ranked(after)
    and are_consistent(before, after)
    and are_consistent(before, before)
    and are_consistent(after, after)
}
