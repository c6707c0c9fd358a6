// Between equal scores the later expiry wins, and between equal expiries too, the later arrival.
import bestrecent { Changes, Entry, Exit, Hit, ItemId, Matcher, QueryId, Update, Weight }
import random

fn at(minutes: Int) -> Moment { Moment.epoch() + 1m * minutes }

fn listed(matcher: Matcher<Text>, query: QueryId) -> List<Text> {
  (matcher.top(query) else panic("it's registered")).map(hit => hit.item.value)
}

// The entry of an item that scores 1.
fn entry(id: Int, name: Text, expires: Moment, to: Size) -> Entry<Text> {
  Entry { hit: Hit { id: ItemId(id), score: 1, expires, item: Frozen.of(name) }, to }
}

fn update(query: QueryId, exits: List<Exit>, entries: List<Entry<Text>>) -> Update<Text> {
  Update { query, changes: Changes { exits, moves: [], entries } }
}

test "a tied item that expires sooner enters below the others, or not at all" {
  var matcher = Matcher<Text>.new(at(0))
  query = matcher.register([("storm", 1)], 2)
  expect matcher.add("c", [("storm", 1)], at(30)) == [update(query, [], [entry(0, "c", at(30), 0)])]
  expect matcher.add("b", [("storm", 1)], at(20)) == [update(query, [], [entry(1, "b", at(20), 1)])]
  expect matcher.add("a", [("storm", 1)], at(10)).is_empty()
  expect listed(matcher, query) == ["c", "b"]
  expect matcher.retained(query) == 2 and matcher.next_expiry() == at(20)
  expect matcher.advance(at(20)) == [update(query, [Exit { id: ItemId(1), from: 1 }], [])]
}

test "a tied item that expires later enters above the others" {
  var matcher = Matcher<Text>.new(at(0))
  query = matcher.register([("storm", 1)], 2)
  for (name, minutes) in [("a", 10), ("b", 20), ("c", 30)] {
    _ = matcher.add(name, [("storm", 1)], at(minutes))
  }

  expect listed(matcher, query) == ["c", "b"]
  expect matcher.retained(query) == 2 and matcher.next_expiry() == at(20)
}

test "the later arrival wins a tie of both score and expiry" {
  var matcher = Matcher<Text>.new(at(0))
  query = matcher.register([("storm", 1)], 2)
  for name in ["p", "q", "r"] { _ = matcher.add(name, [("storm", 1)], at(10)) }
  expect listed(matcher, query) == ["r", "q"] and matcher.retained(query) == 2
}

test "of two tied items below the list, only the one that lasts longer waits" {
  var matcher = Matcher<Text>.new(at(0))
  query = matcher.register([("storm", 1)], 1)
  _ = matcher.add("long", [("storm", 1)], at(60))
  _ = matcher.add("high", [("storm", 2)], at(10))
  _ = matcher.add("short", [("storm", 1)], at(30))
  expect listed(matcher, query) == ["high"] and matcher.retained(query) == 2
  expect matcher.advance(at(10))
    == [update(query, [Exit { id: ItemId(1), from: 0 }], [entry(0, "long", at(60), 0)])]
  expect matcher.next_expiry() == at(60)
}

test "a reload of 25,000 tied stories, newest first, shows and retains the five newest" {
  var matcher = Matcher<Text>.new(at(0))
  query = matcher.register([("storm", 1)], 5)
  for n in 0..25_000 {
    expect matcher.add("{n}", [("storm", 1)], at(25_000 - n)).size == Int(n < 5)
  }

  expect listed(matcher, query) == ["0", "1", "2", "3", "4"] and matcher.retained(query) == 5
}

// With so few values, most loads have ties of score, and ties of expiry.
type Level = Weight where -1 <= it <= 1
type Small = Int where 0 <= it <= 6
data Story { storm: Level, expires: Small }

// Returns the list and the count retained for queries of each length, and each sign of weight.
fn outcome_of(stories: [Story]) -> List<(List<Story>?, Size?)> {
  var matcher = Matcher<Story>.new(at(0)), queries = List<QueryId>()
  for places in 0..=4 {
    for weight in [-1, 1] {
      queries.push(matcher.register([("storm", Weight(weight))], places))
    }
  }

  for story in stories {
    _ = matcher.add(story, [("storm", story.storm)], at(story.expires))
  }

  queries.map(query => {
    (matcher.top(query).map(list => list.map(hit => hit.item.value)), matcher.retained(query))
  })
}

test "the order of loading doesn't matter, if no two items tie on both score and expiry" (
  drawn: List<Story>,
  seed: u64,
) {
  var stories = Set.of(drawn).into_list(), rng = random.new(seed)
  expected = outcome_of(stories)
  stories.reverse()
  expect outcome_of(stories) == expected
  rng.shuffle(edit stories)
  expect outcome_of(stories) == expected
}
