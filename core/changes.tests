// Returns some of five hits, in order of rank. The bits of `chosen` say which.
fn some_hits(chosen: Int) -> List<Hit<Int>> {
  var list = List<Hit<Int>>()
  for id in reverse 0..5 {
    if ((chosen >> id) & 1) == 1 {
      list.push(Hit { id: ItemId(id), score: id / 2, expires: Moment.epoch(), item: Frozen.of(id) })
    }
  }

  list
}

test "the changes between any two small lists are exact, and replay" {
  for old_bits in 0..32 {
    for new_bits in 0..32 {
      before = some_hits(old_bits)
      after = some_hits(new_bits)
      var expected = Changes<Int> { exits: [], moves: [], entries: [] }
      for from, hit in before {
        match after.find(hit) {
          none => expected.exits.push(Exit { id: hit.id, from })
          some(to) => if from != to { expected.moves.push(Move { id: hit.id, from, to }) }
        }
      }

      for to, hit in after {
        if not before.has(hit) { expected.entries.push(Entry { hit, to }) }
      }

      changes = Changes.between(before, after)
      expect changes == expected

      var list = copy before
      changes.replay(edit list)
      expect list == after
    }
  }
}
