// Checks that no call visits the queries that it has nothing to do with. Such a visit changes no
// answer, so it only shows in the time that the call takes.
import bestrecent { Matcher }
import ./timing { best_of }

const crowd_size = 100_000

// The crowd makes the calls about twice as slow. Walking it makes them over 100 times as slow.
const allowed_slowdown = 15

// Returns a matcher in which each query has a term of its own, and hits that outlast the test.
fn with_bystanders(count: Size) -> Matcher<Int> {
  var matcher = Matcher<Int>.new(Moment.epoch())
  for n in 0..count {
    word = "word{n}"
    _ = matcher.register([(word, 1)], places: 1)
    _ = matcher.add(n, [(word, 1)], expires: matcher.now + 24h + 1s * n)
    _ = matcher.add_provisional(n, [(word, 2)], expires: matcher.now + 48h + 1s * n)
  }

  matcher
}

// Takes one query through its whole life, making every kind of call.
fn make_calls(edit matcher: Matcher<Int>) {
  expires = matcher.now + 1s
  query = matcher.register([("tide", 1)], places: 1)
  (mistaken, _) = matcher.add_provisional(0, [("tide", 1)], expires)
  (corrected, _) = matcher.correct(mistaken, 0, [("tide", 1)], expires)
  exits = matcher.withdraw(corrected)
  (confirmed, _) = matcher.add_provisional(0, [("tide", 1)], expires)
  matcher.confirm(confirmed)
  is_right = exits.size == 1
    and matcher.add(0, [("gull", 1)], expires).is_empty()
    and matcher.set_places(query, 2).is_empty()
    and matcher.add(1, [("tide", 1)], expires).size == 1
    and matcher.set_places(query, 1).size == 1
    and matcher.top(query)?.size == 1
    and matcher.retained(query) == 1
    and matcher.next_expiry() == expires
    and matcher.advance(expires).size == 1
    and matcher.unregister(query)
  if not is_right { panic("a call gave the wrong answer") }
}

fn time_calls(bystanders: Size) -> Duration {
  var matcher = with_bystanders(bystanders)
  best_of(100, () => {
    start = Clock.monotonic()
    for _ in 0..100 { make_calls(edit matcher) }
    Clock.monotonic() - start
  })
}

fn main() -> u8 {
  alone = time_calls(bystanders: 1)
  crowded = time_calls(bystanders: crowd_size)
  Console.print("{alone} beside one other query, and {crowded} beside {crowd_size}")
  if crowded <= alone * allowed_slowdown { 0 } else { 1 }
}
