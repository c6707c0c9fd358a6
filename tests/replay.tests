// `replay` refuses changes that don't fit the list, and leaves the list as it was.
import bestrecent { Changes, ChangesDoNotFit, Entry, Exit, Hit, ItemId, Matcher, Move }
import random
import ./desk { Desk }
import ./times { at }

// Returns the changes from adding x, y and z, which score 1, 2 and 3, to a list of two places.
fn three_updates() -> (Changes<Text>, Changes<Text>, Changes<Text>) {
  var matcher = Matcher<Text>.new(Moment.epoch())
  _ = matcher.register([("storm", 1)], 2)
  expires = matcher.now + 60m
  x = matcher.add("x", [("storm", 1)], expires)
  y = matcher.add("y", [("storm", 2)], expires)
  z = matcher.add("z", [("storm", 3)], expires)
  (x[0].changes, y[0].changes, z[0].changes)
}

fn names(list: [Hit<Text>]) -> List<Text> { list.map(hit => hit.item.value) }

fn expect_refusal(changes: Changes<Text>, list: [Hit<Text>]) {
  var replayed = copy list
  expect changes.replay(edit replayed) fails ChangesDoNotFit {}
  expect replayed == list
}

test "an update that has already been replayed is refused" {
  (first, second, third) = three_updates()
  var list = List<Hit<Text>>()
  for changes in [first, second, third] { changes.replay(edit list) }
  expect names(list) == ["z", "y"]
  for changes in [third, second, first] { expect_refusal(changes, list) }
}

test "an update that comes too soon is refused, and accepted in its turn" {
  (first, second, third) = three_updates()
  var list = List<Hit<Text>>()
  expect_refusal(second, list)
  first.replay(edit list)
  expect names(list) == ["x"]
  expect_refusal(first, list)
  expect_refusal(third, list)
  second.replay(edit list)
  third.replay(edit list)
  expect names(list) == ["z", "y"]
}

test "changes that are built by hand are accepted only if they fit" {
  (first, second, third) = three_updates()
  x = first.entries[0].hit
  y = second.entries[0].hit
  z = third.entries[0].hit
  var list: List<Hit<Text>> = [z, y]
  nothing = Changes<Text> { exits: [], moves: [], entries: [] }
  y_exits = Exit { id: y.id, from: 1 }

  expect_refusal(Changes { ..nothing, entries: [Entry { hit: x, to: 3 }] }, list)
  expect_refusal(Changes { ..nothing, exits: [y_exits, y_exits] }, list)
  expect_refusal(Changes { ..nothing, exits: [Exit { id: z.id, from: 0 }] }, list)

  nothing.replay(edit list)
  expect list == [z, y]
  Changes { ..nothing, entries: [Entry { hit: x, to: 2 }] }.replay(edit list)
  expect list == [z, y, x]
}

test "a refusal can be caught and shown" {
  var list = List<Hit<Text>>(), message = ""
  three_updates().2.replay(edit list) catch ChangesDoNotFit(e) { message = "{e}" }
  expect message == "the changes don't fit the list"
}

test "if a list has the same hit twice, one copy can't stand in for the other" {
  (first, _, _) = three_updates()
  x = first.entries[0].hit
  nothing = Changes<Text> { exits: [], moves: [], entries: [] }
  expect_refusal(Changes { ..nothing, exits: [Exit { id: x.id, from: 0 }] }, [x, x])
  expect_refusal(Changes { ..nothing, moves: [Move { id: x.id, from: 0, to: 1 }] }, [x, x])
}

test "a skipped update can go unnoticed, and fetching the list mends the copy" {
  var desk = Desk(places: 2), list = List<Hit<Text>>()
  (p, added_p) = desk.matcher.add_provisional("p", [("storm", 9)], at(60))
  (q, added_q) = desk.matcher.add_provisional("q", [("storm", 1)], at(60))
  for update in added_p + added_q { update.changes.replay(edit list) }

  (q2, _) = desk.correct(q, "q2", 2)
  (_, corrected_p) = desk.matcher.correct(p, "p2", [("storm", 8)], at(60))
  corrected_p[0].changes.replay(edit list)
  expect names(list) == ["p2", "q"] and desk.listed() == ["p2", "q2"]
  expect_refusal(desk.matcher.withdraw(q2)[0].changes, list)

  list = desk.matcher.top(desk.query) else panic("it's registered")
  expect names(list) == ["p2"]
  desk.add("a", 3)[0].changes.replay(edit list)
  expect names(list) == ["p2", "a"] and desk.matcher.top(desk.query) == list
}

// A model that follows the rule for a fit word for word. Returns none if the changes don't fit.
fn replay_plainly(changes: Changes<Text>, list: [Hit<Text>]) -> List<Hit<Text>>? {
  Changes { exits, moves, entries } = changes
  ids = exits.map(exit => exit.id) + moves.map(move => move.id) + entries.map(entry => entry.hit.id)
  may_fit = exits.map(exit => exit.from).is_sorted()
    and moves.map(move => move.from).is_sorted()
    and entries.map(entry => entry.to).is_sorted()
    and ids.all(id => ids.count(other => other == id) == 1)
    and moves.all(move => move.from != move.to)
    and exits.all(exit => list.get(exit.from)?.id == exit.id)
    and moves.all(move => list.get(move.from)?.id == move.id)
    and entries.all(entry => list.all(hit => hit.id != entry.hit.id))
  if not may_fit { return none }

  // Each hit goes with the position at which it has to end up.
  var rows = List.filled_by(list.size, from => (list[from], Int(from)))
  for move in moves { rows[move.from].1 = move.to }
  for exit in reverse exits { _ = rows.remove(exit.from) }
  for entry in entries {
    if entry.to > rows.size { return none }
    rows.insert(entry.to, (entry.hit, entry.to))
  }

  for position, row in rows {
    if row.1 != position { return none }
  }

  rows.map(row => row.0)
}

// Returns whether the changes fit.
fn compare_with_model(changes: Changes<Text>, list: [Hit<Text>]) -> Bool {
  expected = replay_plainly(changes, list) else {
    expect_refusal(changes, list)
    return false
  }

  var replayed = copy list
  changes.replay(edit replayed)
  expect replayed == expected
  if changes != Changes<Text> { exits: [], moves: [], entries: [] } {
    expect_refusal(changes, replayed)
  }

  true
}

test "it agrees with the model on any list and changes" (
  changes: Changes<Text>,
  list: List<Hit<Text>>,
) {
  _ = compare_with_model(changes, list)
}

// There are few enough ids that a list sometimes has one twice.
fn random_hit(edit rng: random.Rng) -> Hit<Text> {
  id = rng.below(16)
  Hit { id: ItemId(id), score: rng.below(3), expires: Moment.epoch(), item: Frozen.of("{id}") }
}

// Returns changes that fit the list, unless an id is repeated.
fn random_changes(edit rng: random.Rng, list: [Hit<Text>]) -> Changes<Text> {
  var changes = Changes<Text> { exits: [], moves: [], entries: [] }, from = 0, to = 0
  loop {
    if rng.below(4) == 0 {
      changes.entries.push(Entry { hit: random_hit(edit rng), to })
      to += 1
      continue
    }

    hit = list.get(from) else return changes
    if rng.below(3) == 0 {
      changes.exits.push(Exit { id: hit.id, from })
    } else {
      if from != to or rng.below(20) == 0 { changes.moves.push(Move { id: hit.id, from, to }) }
      to += 1
    }

    from += 1
  }
}

// Sometimes drops, repeats, swaps or alters one of the changes.
fn damage<C: Owned + Copy>(edit rng: random.Rng, edit changes: List<C>, altered: fn(C, Size) -> C) {
  if changes.is_empty() { return }
  index = rng.below(changes.size)
  match rng.below(16) {
    0 => _ = changes.remove(index)
    1 => changes.insert(index, changes[index])
    2 => changes.swap(index, rng.below(changes.size))
    3 | 4 => changes[index] = altered(changes[index], rng.below(7))
    else => {}
  }
}

// Generated changes almost never fit, so these start from ones that do.
test "it agrees with the model on changes that nearly fit" {
  var rng = random.new(each(0..10)), accepted = 0
  for _ in 0..2000 {
    list = List.filled_by(rng.below(6), _ => random_hit(edit rng))
    var changes = random_changes(edit rng, list)
    damage(edit rng, edit changes.exits, (exit, from) => Exit { ..exit, from })
    damage(edit rng, edit changes.moves, (move, from) => Move { ..move, from })
    damage(edit rng, edit changes.moves, (move, to) => Move { ..move, to })
    damage(edit rng, edit changes.entries, (entry, to) => Entry { ..entry, to })
    if compare_with_model(changes, list) { accepted += 1 }
  }

  expect 500 <= accepted <= 1500
}
