// Checks that the peak of memory stays under a fixed limit when each query in turn gets a burst of
// items, which then go.
import bestrecent { ItemId, Matcher, QueryId, Weight }
import random
import tasks

const year = 24h * 365

type Fate = expires | withdrawn | confirmed | corrected | expires_final

// Registers queries of one place, and fills each list with an item that no burst outranks.
fn register(edit matcher: Matcher<Int>, count: Size) -> List<QueryId> {
  List.filled_by(count, n => {
    query = matcher.register([("w{n}", 1)], places: 1)
    _ = matcher.add_provisional(-1, [("w{n}", 100_000)], matcher.now + year)
    query
  })
}

fn retained(matcher: Matcher<Int>, queries: [QueryId]) -> Int {
  queries.sum(query => matcher.retained(query) else panic("it's registered"))
}

fn small_bursts(fate: Fate) {
  var matcher = Matcher<Int>.new(Moment.epoch()), updates = 0
  queries = register(edit matcher, 10_000)
  for n in 0..queries.size {
    term = "w{n}"
    end = matcher.now + 1m
    var ids = List<ItemId>()
    for item in 0..200 {
      if fate == :expires_final {
        expires = matcher.now + 100ms * (1 + item)
        updates += matcher.add(item, [(term, Weight(200 - item))], expires).size
      } else {
        (id, changed) = matcher.add_provisional(item, [(term, 1)], end)
        ids.push(id)
        updates += changed.size
      }
    }

    for id in ids {
      match fate {
        :withdrawn => updates += matcher.withdraw(id).size
        :confirmed => matcher.confirm(id)
        :corrected => updates += matcher.correct(id, 0, [("gull", 1)], end).1.size
        :expires | :expires_final => {}
      }
    }

    updates += matcher.advance(end).size
  }

  if updates > 0 { panic("a list changed") }
  if retained(matcher, queries) != 10_000 { panic("just the listed items should be left") }
}

// A few items of each burst stay, scattered among those that go.
fn large_bursts() {
  var matcher = Matcher<Int>.new(Moment.epoch()), rng = random.new(1), updates = 0
  queries = register(edit matcher, 100)
  for n in 0..queries.size {
    term = "w{n}"
    for item in 0..20_000 {
      expires = matcher.now + if item % 200 == 0 { year } else { 1m }
      updates += matcher.add_provisional(item, [(term, Weight(rng.below(50_000)))], expires).1.size
    }

    updates += matcher.advance(matcher.now + 1m).size
  }

  if updates > 0 { panic("a list changed") }
  if retained(matcher, queries) != 10_100 { panic("just the lasting items should be left") }
}

fn main() {
  for fate in Fate.all {
    Console.print("small bursts, {fate}")
    tasks.isolated(tasks.Limits { memory: 30_000_000 }, f: () => small_bursts(fate))
  }

  Console.print("large bursts")
  tasks.isolated(tasks.Limits { memory: 40_000_000 }, f: () => large_bursts())
}
