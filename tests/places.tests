// A list's number of places can be changed, unless a longer list might need a discarded item.
import bestrecent { CannotSetPlaces, ItemId, PlacesRefusal, Weight }
import ./desk { Desk, told }
import ./times { at }

fn Desk.expect_refused(edit self, places: Size, reason: PlacesRefusal) {
  before = (@matcher.top(@query), @retained(), @matcher.next_expiry())
  var refusals = List<CannotSetPlaces>()
  _ = @set_places(places) catch e { refusals.push(e) }
  expect refusals == [CannotSetPlaces { query: @query, reason }]
  expect (@matcher.top(@query), @retained(), @matcher.next_expiry()) == before
}

test "with fewer places, the hits past the end exit and are discarded" {
  var desk = Desk(places: 3)
  for (name, weight) in [("a", 1), ("b", 2), ("c", 3)] { desk.add(name, Weight(weight)) }
  expect desk.listed() == ["c", "b", "a"]
  expect desk.set_places(1) == ["#1 exits from 1, #0 exits from 2"] and desk.retained() == 1
  expect desk.add("d", 2).is_empty() and desk.retained() == 1
}

test "with more places, the next best enter, and later calls go by the new number" {
  var desk = Desk(places: 1)
  desk.add("a", 3, expires: 10)
  desk.add("b", 2, expires: 20)
  desk.add("c", 1, expires: 30)
  expect desk.set_places(2) == ["b enters at 1"]
  expect desk.set_places(5) == ["c enters at 2"]
  expect desk.set_places(5).is_empty()
  expect desk.set_places(3).is_empty()
  expect told(desk.add("d", 4))
    == ["#2 exits from 2, #0 moves from 0 to 1, #1 moves from 1 to 2, d enters at 0"]
  expect desk.retained() == 4
}

test "the next expiry follows the new list, and a provisional item stays provisional" {
  var desk = Desk(places: 1)
  p = desk.add_provisional("p", 5)
  desk.add("a", 3, expires: 10)
  expect desk.matcher.next_expiry() == at(60)
  expect desk.set_places(2) == ["a enters at 1"] and desk.matcher.next_expiry() == at(10)
  expect desk.set_places(1) == ["#1 exits from 1"] and desk.matcher.next_expiry() == at(60)
  expect desk.retained() == 2
  expect told(desk.matcher.withdraw(p)) == ["#0 exits from 0, a enters at 0"]
}

test "a list can have no places, which leaves other queries and the next id alone" {
  var desk = Desk(places: 2)
  second = desk.matcher.register([("storm", 1)], 2)
  desk.add("a", 1)
  desk.add("b", 2)
  updates = desk.matcher.set_places(desk.query, 0)
  expect told(updates) == ["#1 exits from 0, #0 exits from 1"] and updates[0].query == desk.query
  expect desk.retained() == 0

  desk.query = second
  expect desk.listed() == ["b", "a"] and desk.retained() == 2
  [update] = desk.add("c", 3) else panic("there's one update")
  expect update.query == second and update.changes.entries[0].hit.id == ItemId(2)
}

test "a query keeps its turn, and can't be changed once it's unregistered" {
  var desk = Desk(places: 1)
  second = desk.matcher.register([("storm", 1)], 1)
  expect desk.set_places(2).is_empty()
  expect desk.add("a", 2).map(update => update.query) == [desk.query, second]
  updates = desk.add("b", 1)
  expect told(updates) == ["b enters at 1"] and updates[0].query == desk.query

  expect desk.matcher.unregister(desk.query)
  desk.expect_refused(each(0, 2, 3), :not_registered)
}

test "a list can grow and shrink while 50,000 items wait" {
  set_time_limit(120s)
  var desk = Desk(places: 5)
  for n in 1..=50_000 { desk.add("", Weight(50_001 - n), expires: n) }

  [grown] = desk.matcher.set_places(desk.query, 10) else panic("there's one update")
  expect grown.changes.entries.map(entry => (entry.hit.score, entry.to))
    == [(49_995, 5), (49_994, 6), (49_993, 7), (49_992, 8), (49_991, 9)]
  [shrunk] = desk.matcher.set_places(desk.query, 1) else panic("there's one update")
  expect shrunk.changes.exits.map(exit => exit.from) == [1, 2, 3, 4, 5, 6, 7, 8, 9]
  expect desk.retained() == 50_000
}

test "a list can't grow until what it discarded has expired" {
  var desk = Desk(places: 1)
  desk.add("a", 3)
  desk.add("discarded", 2, expires: 10)
  desk.add("b", 1, expires: 70)
  desk.expect_refused(2, :discarded_until(at(10)))
  expect desk.set_places(1).is_empty()

  _ = desk.matcher.advance(at(10) - 1us)
  desk.expect_refused(2, :discarded_until(at(10)))
  _ = desk.matcher.advance(at(10))
  expect desk.set_places(1 << 56) == ["b enters at 1"]
}

test "a list can't grow even if a discarded item would only place in it later" {
  var desk = Desk(places: 1)
  desk.add("a", 3, expires: 10)
  desk.add("b", 2)
  desk.add("discarded", 1, expires: 30)
  desk.expect_refused(2, :discarded_until(at(30)))
}

test "a list can't grow even if the item that it discarded has been withdrawn" {
  var desk = Desk(places: 1)
  desk.add("a", 2, expires: 90)
  p = desk.add_provisional("p", 1, expires: 60)
  expect desk.matcher.withdraw(p).is_empty()
  desk.expect_refused(2, :discarded_until(at(60)))

  expect desk.matcher.advance(at(60)).is_empty()
  expect desk.set_places(2).is_empty()
}

test "a later discard puts off the time at which a list can grow" {
  var desk = Desk(places: 1)
  desk.add("a", 5, expires: 90)
  desk.add("b", 1, expires: 10)
  desk.expect_refused(2, :discarded_until(at(10)))

  _ = desk.matcher.advance(at(5))
  desk.add("c", 2, expires: 40)
  _ = desk.matcher.advance(at(10))
  desk.expect_refused(2, :discarded_until(at(40)))

  _ = desk.matcher.advance(at(40))
  expect desk.set_places(2).is_empty()
  expect told(desk.add("d", 1, expires: 50)) == ["d enters at 1"]
}

test "a confirmation can stop one query from growing, and not another with the same terms" {
  var desk = Desk(places: 1)
  second = desk.matcher.register([("storm", 1)], 2)
  desk.add("a", 1, expires: 30)
  p = desk.add_provisional("p", 5)
  expect desk.retained() == 2 and desk.matcher.retained(second) == 2

  desk.matcher.confirm(p)
  expect desk.listed() == ["p"] and desk.listed_for(second) == ["p", "a"]
  expect desk.retained() == 1 and desk.matcher.retained(second) == 2
  desk.expect_refused(2, :discarded_until(at(30)))
  expect desk.matcher.set_places(second, 3).is_empty()
}

type Cause = better_arrival | confirmation | fewer_places | no_places

test "a list can't grow however an item came to be discarded" {
  cause = each(Cause.all)
  var desk = Desk(places: match cause {
    :fewer_places => 2
    :no_places => 0
    else => 1
  })

  desk.add("discarded", 1, expires: 20)
  if cause == :confirmation {
    desk.matcher.confirm(desk.add_provisional("p", 2, expires: 20))
  } else {
    desk.add("a", 2, expires: 20)
  }

  if cause == :fewer_places { _ = desk.set_places(1) }
  desk.expect_refused(2, :discarded_until(at(20)))
}

test "a refusal gives the query's id, and says why" {
  var desk = Desk(places: 0), messages = List<Text>()
  gone = desk.matcher.register([], 1)
  expect desk.matcher.unregister(gone)
  desk.add("a", 1)
  for query in [gone, desk.query] {
    _ = desk.matcher.set_places(query, 1) catch e { messages.push("{e}") }
  }

  expect messages == [
    "can't set the places of query 1, since it isn't registered",
    "can't give query 0 more places before {at(60)}, "
      + "since it has discarded items that a longer list might need",
  ]
}
