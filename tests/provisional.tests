// An item that's added as provisional can be withdrawn or corrected until it's confirmed.
import bestrecent { Hit, ItemId, Matcher, NotProvisional, QueryId, Update, Weight }
import ./desk { Desk, told }
import ./times { at }

fn Desk.expect_refused(edit self, id: ItemId) {
  before = (@listed(), @retained(), @matcher.next_expiry())
  var refusals = List<NotProvisional>()
  _ = @matcher.withdraw(id) catch e { refusals.push(e) }
  @matcher.confirm(id) catch e { refusals.push(e) }
  _ = @matcher.correct(id, "x", [("storm", 99)], at(60)) catch e { refusals.push(e) }
  expect refusals == List.filled(3, NotProvisional { id })
  expect (@listed(), @retained(), @matcher.next_expiry()) == before
}

test "a provisional item is numbered and reported just as a final one is" {
  var one = Desk(places: 1), other = Desk(places: 1)
  for id, (term, expires) in [("storm", 60), ("flood", 60), ("storm", 0), ("storm", 70)] {
    updates = one.matcher.add("a", [(term, 1)], at(expires))
    expect other.matcher.add_provisional("a", [(term, 1)], at(expires)) == (ItemId(id), updates)
  }
}

test "a waiting item can expire before anything in its list does" {
  var desk = Desk(places: 1)
  p = desk.add_provisional("p", 5)
  desk.add("a", 3, expires: 10)
  desk.add("b", 1, expires: 30)
  expect desk.retained() == 3 and desk.matcher.next_expiry() == at(60)
  expect desk.matcher.advance(at(10)).is_empty()
  expect desk.listed() == ["p"] and desk.retained() == 2
  expect told(desk.matcher.withdraw(p)) == ["#0 exits from 0, b enters at 0"]
  expect desk.matcher.next_expiry() == at(30)
}

test "withdrawing an item brings back the one that it outranked" {
  var desk = Desk(places: 1)
  desk.add("a", 1)
  p = desk.add_provisional("p", 5)
  expect p == ItemId(1) and desk.listed() == ["p"] and desk.retained() == 2
  expect told(desk.matcher.withdraw(p)) == ["#1 exits from 0, a enters at 0"]
  expect desk.retained() == 1
  desk.expect_refused(p)
}

test "a refusal gives the id" {
  var desk = Desk(places: 1), message = ""
  _ = desk.matcher.withdraw(ItemId(-7)) catch e { message = "{e}" }
  expect message == "no unexpired provisional item has the id -7"
}

test "confirming an item discards what it overtakes, and makes it final" {
  var desk = Desk(places: 1)
  desk.add("a", 1)
  p = desk.add_provisional("p", 5)
  q = desk.add_provisional("q", 3)
  expect desk.retained() == 3
  desk.matcher.confirm(q)
  expect desk.listed() == ["p"] and desk.retained() == 2
  desk.matcher.confirm(p)
  expect desk.retained() == 1
  for id in [p, ItemId(0), ItemId(3)] { desk.expect_refused(id) }
  expect desk.add_provisional("next", 1) == ItemId(3)
}

test "a query that came after an item doesn't gain it when it's confirmed" {
  var desk = Desk(places: 1)
  p = desk.add_provisional("p", 5)
  desk.query = desk.matcher.register([("storm", 1)], 1)
  desk.add("a", 1)
  desk.matcher.confirm(p)
  expect desk.listed() == ["a"] and desk.retained() == 1
}

test "a correction reports only the net change" {
  var desk = Desk(places: 2)
  desk.add("a", 1)
  desk.add("b", 3)
  p = desk.add_provisional("p", 5)
  expect desk.listed() == ["p", "b"]

  (p2, first) = desk.correct(p, "p2", 4)
  expect p2 == ItemId(3) and first == ["#2 exits from 0, p2 enters at 0"]
  (p3, second) = desk.correct(p2, "p3", 2)
  expect p3 == ItemId(4) and second == ["#3 exits from 0, #1 moves from 1 to 0, p3 enters at 1"]
  for id in [p, p2] { desk.expect_refused(id) }

  expect desk.retained() == 3
  desk.matcher.confirm(p3)
  expect desk.retained() == 2
}

test "a correction that changes nothing is still a new arrival, and wins a tie" {
  var desk = Desk(places: 2)
  p = desk.add_provisional("p", 5)
  desk.add("a", 5)
  expect desk.listed() == ["a", "p"]

  (id, updates) = desk.correct(p, "p", 5)
  expect id == ItemId(2) and updates == ["#0 exits from 1, #1 moves from 0 to 1, p enters at 0"]
  desk.expect_refused(ItemId(0))
}

test "an item can be corrected after the only query that had it is unregistered" {
  var desk = Desk(places: 1)
  flood = desk.matcher.register([("flood", 1)], 1)
  p = desk.add_provisional("p", 5)
  desk.add("a", 3, expires: 10)
  _ = desk.matcher.add("b", [("flood", 1)], at(90))
  expect desk.matcher.next_expiry() == at(60)
  expect desk.matcher.unregister(desk.query) and desk.matcher.next_expiry() == at(90)
  expect desk.matcher.advance(at(30)).is_empty()

  (p2, updates) = desk.matcher.correct(p, "p2", [("storm", 5), ("flood", 2)], at(70))
  expect p2 == ItemId(3) and updates.map(update => update.query) == [flood]
  expect told(updates) == ["#2 exits from 0, p2 enters at 0"]
  expect desk.matcher.next_expiry() == at(70) and desk.matcher.retained(flood) == 2
}

test "a correction is offered to the queries that are registered now" {
  var matcher = Matcher<Text>.new(at(0))
  storm = matcher.register([("storm", 1)], 1)
  (p, _) = matcher.add_provisional("p", [("storm", 1), ("flood", 1)], at(60))
  flood = matcher.register([("flood", 1)], 1)
  expect matcher.top(flood) is some([])

  (p2, updates) = matcher.correct(p, "p2", [("flood", 1)], at(60))
  expect updates.map(update => update.query) == [storm, flood]
  expect told(updates) == ["#0 exits from 0", "p2 enters at 0"]
  expect matcher.unregister(flood)
  expect matcher.withdraw(p2).is_empty()
}

test "a discarded item can be corrected, and a correction can come already expired" {
  var desk = Desk(places: 1)
  desk.add("a", 5)
  p = desk.add_provisional("p", 1)
  q = desk.add_provisional("q", 1, expires: 10)
  expect desk.retained() == 1

  (p2, first) = desk.correct(p, "p2", 9)
  expect first == ["#0 exits from 0, p2 enters at 0"] and desk.retained() == 2
  expect desk.matcher.advance(at(10)).is_empty()
  desk.expect_refused(q)

  (p3, second) = desk.correct(p2, "p3", 9, expires: 10)
  expect p3 == ItemId(4) and second == ["#3 exits from 0, a enters at 0"]
  desk.expect_refused(p3)
}

test "50,000 provisional items all wait, until enough of the best are confirmed" {
  set_time_limit(120s)
  var desk = Desk(places: 5)
  ids = List.filled_by(50_000, n => desk.add_provisional("", Weight(n + 1)))
  expect desk.retained() == 50_000

  for id in reverse ids[25_000..] { expect desk.matcher.withdraw(id).size == 1 }
  expect desk.scores() == [25_000, 24_999, 24_998, 24_997, 24_996] and desk.retained() == 25_000

  for id in ids[24_996..25_000] { desk.matcher.confirm(id) }
  expect desk.retained() == 25_000
  desk.matcher.confirm(ids[24_995])
  expect desk.retained() == 5
}

test "advancing before a withdrawal keeps out a waiting item that has expired" {
  var desk = Desk(places: 1)
  p = desk.add_provisional("p", 5, expires: 60)
  desk.add("a", 3, expires: 10)
  expect desk.matcher.next_expiry() == at(60)
  expect desk.matcher.advance(at(30)).is_empty()
  expect told(desk.matcher.withdraw(p)) == ["#0 exits from 0"]
  expect desk.matcher.next_expiry() is none
}
