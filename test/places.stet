// Checks that changing a list's places takes time only in proportion to what its query retains.
import bestrecent { Matcher, Weight }
import ./timing { best_of }

const few = 2_000
const many = 64_000

// A call that compared each retained item with the others would take 32 times as long for each.
const allowed_slowdown = 8

// Shows every item, then one, and then none, which discards them all.
fn time_once(items: Size) -> Duration {
  var matcher = Matcher<Int>.new(Moment.epoch())
  query = matcher.register([("storm", -1)], places: 5)
  for n in 1..=items {
    _ = matcher.add(n, [("storm", Weight(n))], matcher.now + 1s * n)
  }

  start = Clock.monotonic()
  is_right = matcher.set_places(query, items)[0].changes.entries.size == items - 5
    and matcher.set_places(query, 1)[0].changes.exits.size == items - 1
    and matcher.retained(query) == items
    and matcher.set_places(query, 0).size == 1
    and matcher.retained(query) == 0
  if not is_right { panic("a call gave the wrong answer") }
  Clock.monotonic() - start
}

fn time_per_thousand(items: Size) -> Duration { best_of(10, () => time_once(items)) * 1000 / items }

fn main() -> u8 {
  short = time_per_thousand(few)
  long = time_per_thousand(many)
  Console.print("{short} for 1,000 items of {few}, and {long} of {many}")
  if long <= short * allowed_slowdown { 0 } else { 1 }
}
