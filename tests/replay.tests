// `replay` refuses changes that don't fit the list, and leaves the list as it was.
import bestrecent { Changes, Entry, Exit, Hit, Matcher }

// Returns the changes from adding x, y and z, which score 1, 2 and 3, to a list of two places.
fn three_updates() -> (Changes<Text>, Changes<Text>, Changes<Text>) {
  var matcher = Matcher<Text>.new(Moment.epoch())
  _ = matcher.register([("storm", 1)], 2)
  expires = matcher.now + 60m
  x = matcher.add("x", [("storm", 1)], expires)
  y = matcher.add("y", [("storm", 2)], expires)
  z = matcher.add("z", [("storm", 3)], expires)
  (x[0].changes, y[0].changes, z[0].changes)
}

fn names(list: [Hit<Text>]) -> List<Text> { list.map(hit => hit.item.value) }

fn expect_refusal(changes: Changes<Text>, list: [Hit<Text>]) {
  var replayed = copy list, is_refused = false
  changes.replay(edit replayed) catch _ { is_refused = true }
  expect replayed == list
  expect is_refused
}

test "an update that has already been replayed is refused" {
  (first, second, third) = three_updates()
  var list = List<Hit<Text>>()
  for changes in [first, second, third] { changes.replay(edit list) }
  expect names(list) == ["z", "y"]
  for changes in [third, second, first] { expect_refusal(changes, list) }
}

test "an update that comes too soon is refused, and accepted in its turn" {
  (first, second, third) = three_updates()
  var list = List<Hit<Text>>()
  expect_refusal(second, list)
  first.replay(edit list)
  expect names(list) == ["x"]
  expect_refusal(first, list)
  expect_refusal(third, list)
  second.replay(edit list)
  third.replay(edit list)
  expect names(list) == ["z", "y"]
}

test "changes that are built by hand are accepted only if they fit" {
  (first, second, third) = three_updates()
  x = first.entries[0].hit
  y = second.entries[0].hit
  z = third.entries[0].hit
  var list: List<Hit<Text>> = [z, y]
  nothing = Changes<Text> { exits: [], moves: [], entries: [] }
  y_exits = Exit { id: y.id, from: 1 }

  expect_refusal(Changes { ..nothing, entries: [Entry { hit: x, to: 3 }] }, list)
  expect_refusal(Changes { ..nothing, exits: [y_exits, y_exits] }, list)
  expect_refusal(Changes { ..nothing, exits: [Exit { id: z.id, from: 0 }] }, list)

  nothing.replay(edit list)
  expect list == [z, y]
  Changes { ..nothing, entries: [Entry { hit: x, to: 2 }] }.replay(edit list)
  expect list == [z, y, x]
}
