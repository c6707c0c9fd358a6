// An item that's added as provisional can be withdrawn or corrected until it's confirmed.
import bestrecent { Hit, ItemId, Matcher, NotProvisional, QueryId, Update, Weight }

fn at(minutes: Int) -> Moment { Moment.epoch() + 1m * minutes }

// A matcher with one query, for "storm".
data Desk { matcher: Matcher<Text>, query: QueryId }

fn Desk.new(places: Size) -> Desk {
  var matcher = Matcher<Text>.new(at(0))
  query = matcher.register([("storm", 1)], places)
  Desk { matcher, query }
}

fn Desk.add(edit self, name: Text, weight: Weight, expires: Int = 60) {
  _ = @matcher.add(name, [("storm", weight)], at(expires))
}

fn Desk.add_provisional(edit self, name: Text, weight: Weight, expires: Int = 60) -> ItemId {
  @matcher.add_provisional(name, [("storm", weight)], at(expires)).0
}

fn Desk.listed(self) -> List<Text> {
  (@matcher.top(@query) else panic("it's registered")).map(hit => hit.item.value)
}

fn Desk.retained(self) -> Size? { @matcher.retained(@query) }

// Puts each update's changes in words. An exit or a move has only the item's id.
fn told(updates: [Update<Text>]) -> List<Text> {
  updates.map(update => {
    exits = update.changes.exits.map(exit => "#{Int(exit.id)} exits from {exit.from}")
    moves = update.changes.moves.map(move => "#{Int(move.id)} moves from {move.from} to {move.to}")
    entries = update.changes.entries.map(entry => "{entry.hit.item.value} enters at {entry.to}")
    (exits + moves + entries).join(", ")
  })
}

fn Desk.expect_refused(edit self, id: ItemId) {
  before = (@listed(), @retained(), @matcher.next_expiry())
  var refusals = List<NotProvisional>()
  _ = @matcher.withdraw(id) catch e { refusals.push(e) }
  @matcher.confirm(id) catch e { refusals.push(e) }
  expect refusals == List.filled(2, NotProvisional { id })
  expect (@listed(), @retained(), @matcher.next_expiry()) == before
}

test "a provisional item is numbered and reported just as a final one is" {
  var one = Desk(places: 1), other = Desk(places: 1)
  for id, (term, expires) in [("storm", 60), ("flood", 60), ("storm", 0), ("storm", 70)] {
    updates = one.matcher.add("a", [(term, 1)], at(expires))
    expect other.matcher.add_provisional("a", [(term, 1)], at(expires)) == (ItemId(id), updates)
  }
}

test "a waiting item can expire before anything in its list does" {
  var desk = Desk(places: 1)
  p = desk.add_provisional("p", 5)
  desk.add("a", 3, expires: 10)
  desk.add("b", 1, expires: 30)
  expect desk.retained() == 3 and desk.matcher.next_expiry() == at(60)
  expect desk.matcher.advance(at(10)).is_empty()
  expect desk.listed() == ["p"] and desk.retained() == 2
  expect told(desk.matcher.withdraw(p)) == ["#0 exits from 0, b enters at 0"]
  expect desk.matcher.next_expiry() == at(30)
}

test "withdrawing an item brings back the one that it outranked" {
  var desk = Desk(places: 1)
  desk.add("a", 1)
  p = desk.add_provisional("p", 5)
  expect p == ItemId(1) and desk.listed() == ["p"] and desk.retained() == 2
  expect told(desk.matcher.withdraw(p)) == ["#1 exits from 0, a enters at 0"]
  expect desk.retained() == 1
  desk.expect_refused(p)
}

test "a refusal gives the id" {
  var desk = Desk(places: 1), message = ""
  _ = desk.matcher.withdraw(ItemId(-7)) catch e { message = "{e}" }
  expect message == "no unexpired provisional item has the id -7"
}

test "confirming an item discards what it overtakes, and makes it final" {
  var desk = Desk(places: 1)
  desk.add("a", 1)
  p = desk.add_provisional("p", 5)
  q = desk.add_provisional("q", 3)
  expect desk.retained() == 3
  desk.matcher.confirm(q)
  expect desk.listed() == ["p"] and desk.retained() == 2
  desk.matcher.confirm(p)
  expect desk.retained() == 1
  for id in [p, ItemId(0), ItemId(3)] { desk.expect_refused(id) }
  expect desk.add_provisional("next", 1) == ItemId(3)
}

test "a query that came after an item doesn't gain it when it's confirmed" {
  var desk = Desk(places: 1)
  p = desk.add_provisional("p", 5)
  desk.query = desk.matcher.register([("storm", 1)], 1)
  desk.add("a", 1)
  desk.matcher.confirm(p)
  expect desk.listed() == ["a"] and desk.retained() == 1
}
