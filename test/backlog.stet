// Checks that `add` and `advance` stay quick however many items wait below a list, whatever their
// scores, their expiry times and the order that they come in.
import bestrecent { Matcher, Weight }
import random
import ./timing { best_of }

const few = 2_000
const many = 64_000

// Visiting every retained item makes each call about 32 times as slow with many as with few.
const allowed_slowdown = 8

// An item gains `slope` in score for each `run` seconds longer that it lives. Only a falling score
// leaves items waiting.
table Scores        | slope: Int | run: Int {
  falling           | -1         | 1
  falling_with_ties | -1         | 4
  tied              | 0          | 1
  rising            | 1          | 1
}

type Order = oldest_first | newest_first | shuffled

// With some jitter in their expiry times, items also overtake others, or arrive with no hope.
data Load { scores: Scores, order: Order, jitter: Size }

// Adds the items, and then advances from one expiry to the next until they're all gone.
fn time_once(load: Load, items: Size) -> Duration {
  var rng = random.new(1), numbers = List.filled_by(items, n => n)
  match load.order {
    :oldest_first => {}
    :newest_first => numbers.reverse()
    :shuffled => rng.shuffle(edit numbers)
  }

  var matcher = Matcher<Int>.new(Moment.epoch())
  query = matcher.register([("tide", 1)], places: 5)
  start = Clock.monotonic()
  for n in numbers {
    expires = matcher.now + 1s * (1 + n + rng.below(1 + load.jitter))
    _ = matcher.add(n, [("tide", Weight(n / load.scores.run * load.scores.slope))], expires)
  }

  retained = matcher.retained(query) else panic("it's registered")
  if load.scores.slope < 0 and retained < items / 2 { panic("this load has no backlog to time") }

  while matcher.next_expiry() is some(due) {
    _ = matcher.advance(due) catch _ { panic("the next expiry is in the future") }
  }

  Clock.monotonic() - start
}

fn time_per_thousand(load: Load, items: Size) -> Duration {
  best_of(3, () => time_once(load, items)) * 1000 / items
}

fn main() -> u8 {
  var failures = 0
  for scores in Scores.all {
    for order in Order.all {
      for jitter in [0, 16] {
        load = Load { scores, order, jitter }
        short = time_per_thousand(load, few)
        long = time_per_thousand(load, many)
        Console.print("{load}: {short} for 1,000 items of {few}, and {long} of {many}")
        if long > short * allowed_slowdown { failures += 1 }
      }
    }
  }

  if failures == 0 { 0 } else { 1 }
}
