// Between equal scores the later expiry wins, and between equal expiries too, the later arrival.
import bestrecent { Changes, Entry, Exit, Hit, ItemId, Matcher, QueryId, Update, Weight }
import random
import ./desk { Desk }
import ./times { at }

// The one update of a call that brings in or drops these hits, and moves none.
fn Desk.update(self, exits: List<Exit> = [], entries: List<Entry<Text>> = []) -> Update<Text> {
  Update { query: @query, changes: Changes { exits, moves: [], entries } }
}

// The entry of an item that scores 1.
fn entry(id: Int, name: Text, expires: Int, to: Size) -> Entry<Text> {
  Entry { hit: Hit { id: ItemId(id), score: 1, expires: at(expires), item: Frozen.of(name) }, to }
}

test "a tied item that expires sooner enters below the others, or not at all" {
  var desk = Desk(places: 2)
  expect desk.add("c", 1, expires: 30) == [desk.update(entries: [entry(0, "c", 30, to: 0)])]
  expect desk.add("b", 1, expires: 20) == [desk.update(entries: [entry(1, "b", 20, to: 1)])]
  expect desk.add("a", 1, expires: 10).is_empty()
  expect desk.listed() == ["c", "b"]
  expect desk.retained() == 2 and desk.matcher.next_expiry() == at(20)
  expect desk.matcher.advance(at(20)) == [desk.update(exits: [Exit { id: ItemId(1), from: 1 }])]
}

test "a tied item that expires later enters above the others" {
  var desk = Desk(places: 2)
  for (name, expires) in [("a", 10), ("b", 20), ("c", 30)] { desk.add(name, 1, expires) }
  expect desk.listed() == ["c", "b"]
  expect desk.retained() == 2 and desk.matcher.next_expiry() == at(20)
}

test "the later arrival wins a tie of both score and expiry" {
  var desk = Desk(places: 2)
  for name in ["p", "q", "r"] { desk.add(name, 1, expires: 10) }
  expect desk.listed() == ["r", "q"] and desk.retained() == 2
}

test "of two tied items below the list, only the one that lasts longer waits" {
  var desk = Desk(places: 1)
  desk.add("long", 1)
  desk.add("high", 2, expires: 10)
  desk.add("short", 1, expires: 30)
  expect desk.listed() == ["high"] and desk.retained() == 2
  expect desk.matcher.advance(at(10))
    == [desk.update([Exit { id: ItemId(1), from: 0 }], [entry(0, "long", 60, to: 0)])]
  expect desk.matcher.next_expiry() == at(60)
}

test "a reload of 25,000 tied stories, newest first, shows and retains the five newest" {
  var desk = Desk(places: 5)
  for n in 0..25_000 {
    expect desk.add("{n}", 1, expires: 25_000 - n).size == Int(n < 5)
  }

  expect desk.listed() == ["0", "1", "2", "3", "4"] and desk.retained() == 5
}

// With so few values, most loads have ties of score, and ties of expiry.
type Level = Weight where -1 <= it <= 1
type Small = Int where 0 <= it <= 6
data Story { storm: Level, expires: Small }

// Returns the list and the count retained for queries of each length, and each sign of weight.
fn outcome_of(stories: [Story]) -> List<(List<Story>?, Size?)> {
  var matcher = Matcher<Story>.new(at(0)), queries = List<QueryId>()
  for places in 0..=4 {
    for weight in [-1, 1] {
      queries.push(matcher.register([("storm", Weight(weight))], places))
    }
  }

  for story in stories {
    _ = matcher.add(story, [("storm", story.storm)], at(story.expires))
  }

  queries.map(query => {
    (matcher.top(query).map(list => list.map(hit => hit.item.value)), matcher.retained(query))
  })
}

test "the order of loading doesn't matter, if no two items tie on both score and expiry" (
  drawn: List<Story>,
  seed: u64,
) {
  var stories = Set.of(drawn).into_list(), rng = random.new(seed)
  expected = outcome_of(stories)
  stories.reverse()
  expect outcome_of(stories) == expected
  rng.shuffle(edit stories)
  expect outcome_of(stories) == expected
}
