// Helpers for writing a case in a few lines.
import bestrecent { ItemId, Matcher, QueryId, Score, Update, Weight }
import ./times { at }

// A matcher, and the query that a case is about. The items that it adds have one term, "storm".
pub data Desk { matcher: Matcher<Text>, query: QueryId }

pub fn Desk.new(places: Size, terms: [(Str, Weight)] = [("storm", 1)]) -> Desk {
  var matcher = Matcher<Text>.new(at(0))
  query = matcher.register(terms, places)
  Desk { matcher, query }
}

pub fn Desk.add(
  edit self,
  name: Text,
  weight: Weight,
  expires: Int = 60,
) -> ignorable List<Update<Text>> {
  @matcher.add(name, [("storm", weight)], at(expires))
}

pub fn Desk.add_provisional(edit self, name: Text, weight: Weight, expires: Int = 60) -> ItemId {
  @matcher.add_provisional(name, [("storm", weight)], at(expires)).0
}

// Returns the new id, and the updates in words.
pub fn Desk.correct(
  edit self,
  id: ItemId,
  name: Text,
  weight: Weight,
  expires: Int = 60,
) -> (ItemId, List<Text>) {
  (new_id, updates) = @matcher.correct(id, name, [("storm", weight)], at(expires))
  (new_id, told(updates))
}

// Returns the updates in words.
pub fn Desk.set_places(edit self, places: Size) -> List<Text> {
  told(@matcher.set_places(@query, places))
}

pub fn Desk.listed(self) -> List<Text> { @listed_for(@query) }

pub fn Desk.listed_for(self, query: QueryId) -> List<Text> {
  (@matcher.top(query) else panic("it's registered")).map(hit => hit.item.value)
}

pub fn Desk.scores(self) -> List<Score> {
  (@matcher.top(@query) else panic("it's registered")).map(hit => hit.score)
}

pub fn Desk.retained(self) -> Size? { @matcher.retained(@query) }

// Puts each update's changes in words. An exit or a move has only the item's id.
pub fn told(updates: [Update<Text>]) -> List<Text> {
  updates.map(update => {
    exits = update.changes.exits.map(exit => "#{Int(exit.id)} exits from {exit.from}")
    moves = update.changes.moves.map(move => "#{Int(move.id)} moves from {move.from} to {move.to}")
    entries = update.changes.entries.map(entry => "{entry.hit.item.value} enters at {entry.to}")
    (exits + moves + entries).join(", ")
  })
}
