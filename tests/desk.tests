// Helpers for writing a case in a few lines.
import bestrecent { ItemId, Matcher, QueryId, Update, Weight }

pub fn at(minutes: Int) -> Moment { Moment.epoch() + 1m * minutes }

// A matcher with one query, for "storm".
pub data Desk { matcher: Matcher<Text>, query: QueryId }

pub fn Desk.new(places: Size) -> Desk {
  var matcher = Matcher<Text>.new(at(0))
  query = matcher.register([("storm", 1)], places)
  Desk { matcher, query }
}

pub fn Desk.add(edit self, name: Text, weight: Weight, expires: Int = 60) {
  _ = @matcher.add(name, [("storm", weight)], at(expires))
}

pub fn Desk.add_provisional(edit self, name: Text, weight: Weight, expires: Int = 60) -> ItemId {
  @matcher.add_provisional(name, [("storm", weight)], at(expires)).0
}

pub fn Desk.listed(self) -> List<Text> {
  (@matcher.top(@query) else panic("it's registered")).map(hit => hit.item.value)
}

pub fn Desk.retained(self) -> Size? { @matcher.retained(@query) }

// Puts each update's changes in words. An exit or a move has only the item's id.
pub fn told(updates: [Update<Text>]) -> List<Text> {
  updates.map(update => {
    exits = update.changes.exits.map(exit => "#{Int(exit.id)} exits from {exit.from}")
    moves = update.changes.moves.map(move => "#{Int(move.id)} moves from {move.from} to {move.to}")
    entries = update.changes.entries.map(entry => "{entry.hit.item.value} enters at {entry.to}")
    (exits + moves + entries).join(", ")
  })
}
