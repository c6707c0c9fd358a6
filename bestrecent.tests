import ./tests/desk { Desk, told }
import ./tests/times { at }

test "an arrival reports who entered, moved and left" {
  var desk = Desk(places: 2, terms: [("storm", 2)])
  desk.add("low", 1)
  desk.add("middle", 2)

  high = Hit<Text> { id: ItemId(2), score: 6, expires: at(30), item: Frozen.of("high") }
  expected = Changes<Text> {
    exits: [Exit { id: ItemId(0), from: 1 }],
    moves: [Move { id: ItemId(1), from: 0, to: 1 }],
    entries: [Entry { hit: high, to: 0 }],
  }

  expect desk.add("high", 3, expires: 30) == [Update { query: desk.query, changes: expected }]
}

test "an item is gone at its expiry time, and the runner-up returns" {
  var desk = Desk(places: 1)
  desk.add("lasting", 1)
  desk.add("brief", 9, expires: 30)
  expect desk.matcher.next_expiry() == at(30)
  expect desk.matcher.advance(at(30) - 1us).is_empty() and desk.listed() == ["brief"]
  expect desk.matcher.advance(at(30)).size == 1 and desk.listed() == ["lasting"]
}

test "a jump of the clock reports only the net change" {
  var desk = Desk(places: 1)
  desk.add("first", 2, expires: 10)
  desk.add("second", 1, expires: 20)

  far_future = Moment.from_seconds(500_000_000_000)
  expected = Changes<Text> { exits: [Exit { id: ItemId(0), from: 0 }], moves: [], entries: [] }
  expect desk.matcher.advance(far_future) == [Update { query: desk.query, changes: expected }]
  expect desk.retained() == 0 and desk.matcher.next_expiry() is none
}

test "a query never sees an item that came before it, or one that came already expired" {
  var desk = Desk(places: 5)
  _ = desk.matcher.advance(at(10))
  desk.add("old", 1)
  late = desk.matcher.register([("storm", 1)], 5)
  expect desk.add("stale", 1, expires: 10).is_empty()
  desk.add("new", 1)
  expect desk.listed() == ["new", "old"] and desk.listed_for(late) == ["new"]
}

test "the clock can stand still, but can't go back" {
  var matcher = Matcher<Text>.new(at(10))
  expect matcher.advance(at(10)).is_empty()
  expect matcher.advance(at(10) - 1s) fails ClockWentBack { .. }
  expect matcher.now == at(10)
}

test "an unregistered query is forgotten, and its id isn't reused" {
  var desk = Desk(places: 5)
  desk.add("news", 1)
  expect desk.matcher.unregister(desk.query)
  expect not desk.matcher.unregister(desk.query)
  expect desk.add("more", 1).is_empty() and desk.matcher.next_expiry() is none
  expect desk.matcher.register([("storm", 1)], 5) != desk.query
  expect desk.matcher.top(desk.query) is none and desk.retained() is none
}

test "a refused advance says what time it is, and what time was asked for" {
  var matcher = Matcher<Text>.new(at(10)), message = ""
  _ = matcher.advance(at(9)) catch e { message = "{e}" }
  expect message == "the clock can't go back from {at(10)} to {at(9)}"
}

test "a query may have no terms, an empty term, no places or the most places" {
  var desk = Desk(places: 1 << 56, terms: [("", 1)])
  endless = desk.query
  termless = desk.matcher.register([], 5)
  placeless = desk.matcher.register([("", 1)], 0)
  expect desk.matcher.add("termless", [], at(60)).is_empty()
  expect desk.matcher.add("blank", [("", -1)], at(60)).map(update => update.query) == [endless]
  expect desk.listed() == ["blank"]
  expect desk.matcher.retained(termless) == 0 and desk.matcher.retained(placeless) == 0
  for query in [termless, placeless, endless] { expect desk.matcher.unregister(query) }
  expect desk.matcher.next_expiry() is none
}

test "an advance reports lists in order of registration, and not of expiry" {
  var desk = Desk(places: 1)
  flood = desk.matcher.register([("flood", 1)], 1)
  desk.add("a", 1, expires: 30)
  _ = desk.matcher.add("b", [("flood", 1)], at(10))
  expect desk.matcher.next_expiry() == at(10)

  updates = desk.matcher.advance(at(30))
  expect updates.map(update => update.query) == [desk.query, flood]
  expect told(updates) == ["#0 exits from 0", "#1 exits from 0"]
  expect desk.matcher.next_expiry() is none
}

test "repeated and negative weights add up, and a score of zero or less still places" {
  var desk = Desk(places: 2, terms: [("storm", -2), ("storm", -1), ("rain", 1)])
  (p, _) = desk.matcher.add_provisional("p", [("storm", -4), ("rain", 2), ("storm", 1)], at(60))
  _ = desk.matcher.add("a", [("storm", 1), ("rain", 3)], at(60))
  desk.add("b", 2)
  expect desk.listed() == ["p", "a"] and desk.scores() == [11, 0] and desk.retained() == 3
  expect told(desk.matcher.withdraw(p)) == ["#0 exits from 0, #1 moves from 1 to 0, b enters at 1"]
  expect desk.scores() == [0, -6]
}

test "terms are compared byte for byte" {
  var desk = Desk(places: 5, terms: [("caf\u{e9}", 1)])
  expect desk.matcher.add("capital", [("Caf\u{e9}", 1)], at(60)).is_empty()
  expect desk.matcher.add("combining", [("cafe\u{301}", 1)], at(60)).is_empty()
  updates = desk.matcher.add("same", [("caf\u{e9}", 1)], at(60))
  expect told(updates) == ["same enters at 0"] and updates[0].changes.entries[0].hit.id == ItemId(2)
}
