fn at(seconds: Int) -> Moment { Moment.from_seconds(seconds) }

fn listed(matcher: Matcher<Text>, query: QueryId) -> List<Text> {
  (matcher.top(query) else panic("it's registered")).map(hit => hit.item.value)
}

test "an arrival reports who entered, moved and left" {
  var matcher = Matcher<Text>.new(at(0))
  query = matcher.register([("tide", 2)], 2)
  _ = matcher.add("low", [("tide", 1)], at(60))
  _ = matcher.add("middle", [("tide", 2)], at(60))

  high = Hit<Text> { id: ItemId(2), score: 6, expires: at(30), item: Frozen.of("high") }
  expected = Changes<Text> {
    exits: [Exit { id: ItemId(0), from: 1 }],
    moves: [Move { id: ItemId(1), from: 0, to: 1 }],
    entries: [Entry { hit: high, to: 0 }],
  }

  expect matcher.add("high", [("tide", 3)], at(30)) == [Update { query, changes: expected }]
}

test "an item is gone at its expiry time, and the runner-up returns" {
  var matcher = Matcher<Text>.new(at(0))
  query = matcher.register([("tide", 1)], 1)
  _ = matcher.add("lasting", [("tide", 1)], at(60))
  _ = matcher.add("brief", [("tide", 9)], at(30))
  expect matcher.next_expiry() == at(30)
  expect matcher.advance(at(30) - 1us).is_empty() and listed(matcher, query) == ["brief"]
  expect matcher.advance(at(30)).size == 1 and listed(matcher, query) == ["lasting"]
}

test "a jump of the clock reports only the net change" {
  var matcher = Matcher<Text>.new(at(0))
  query = matcher.register([("tide", 1)], 1)
  _ = matcher.add("first", [("tide", 2)], at(10))
  _ = matcher.add("second", [("tide", 1)], at(20))

  expected = Changes<Text> { exits: [Exit { id: ItemId(0), from: 0 }], moves: [], entries: [] }
  expect matcher.advance(at(500_000_000_000)) == [Update { query, changes: expected }]
  expect matcher.retained(query) == 0 and matcher.next_expiry() is none
}

test "a query never sees an item that came before it, or one that came already expired" {
  var matcher = Matcher<Text>.new(at(10))
  early = matcher.register([("tide", 1)], 5)
  _ = matcher.add("old", [("tide", 1)], at(60))
  late = matcher.register([("tide", 1)], 5)
  expect matcher.add("stale", [("tide", 1)], at(10)).is_empty()
  _ = matcher.add("new", [("tide", 1)], at(60))
  expect listed(matcher, early) == ["new", "old"] and listed(matcher, late) == ["new"]
}

test "the clock can stand still, but can't go back" {
  var matcher = Matcher<Text>.new(at(10))
  expect matcher.advance(at(10)).is_empty()
  expect matcher.advance(at(9)) fails ClockWentBack { .. }
  expect matcher.now == at(10)
}

test "an unregistered query is forgotten, and its id isn't reused" {
  var matcher = Matcher<Text>.new(at(0))
  query = matcher.register([("tide", 1)], 5)
  _ = matcher.add("news", [("tide", 1)], at(60))
  expect matcher.unregister(query)
  expect not matcher.unregister(query)
  expect matcher.add("more", [("tide", 1)], at(60)).is_empty() and matcher.next_expiry() is none
  expect matcher.register([("tide", 1)], 5) != query
  expect matcher.top(query) is none and matcher.retained(query) is none
}

test "a refused advance says what time it is, and what time was asked for" {
  var matcher = Matcher<Text>.new(at(10)), message = ""
  _ = matcher.advance(at(9)) catch e { message = "{e}" }
  expect message == "the clock can't go back from {at(10)} to {at(9)}"
}

test "a query may have no terms, an empty term, no places or the most places" {
  var matcher = Matcher<Text>.new(at(0))
  termless = matcher.register([], 5)
  placeless = matcher.register([("", 1)], 0)
  endless = matcher.register([("", 1)], 1 << 56)
  expect matcher.add("termless", [], at(60)).is_empty()
  expect matcher.add("blank", [("", -1)], at(60)).map(update => update.query) == [endless]
  expect listed(matcher, endless) == ["blank"]
  expect matcher.retained(termless) == 0 and matcher.retained(placeless) == 0
  for query in [termless, placeless, endless] { expect matcher.unregister(query) }
  expect matcher.next_expiry() is none
}
