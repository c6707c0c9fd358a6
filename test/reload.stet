// Checks that a dashboard can reload the last hour's stories newest first, as most feeds list them.
// They tie, so each one outranks the last and expires sooner, and all of them have to be retained.
import bestrecent { Matcher }

const stories = 50_000

// It's a few times as slow as oldest first, where only five stories are retained. Visiting every
// retained story for each arrival makes it hundreds of times as slow.
const allowed_slowdown = 40

// Returns the best of a few rounds, so that a busy machine doesn't fail the test.
fn time_reload(newest_first: Bool) -> Duration {
  var best = 24h
  for _ in 0..3 {
    var matcher = Matcher<Int>.new(Moment.epoch())
    query = matcher.register([("storm", 1)], places: 5)
    start = Clock.monotonic()
    for n in 1..=stories {
      story = if newest_first { stories + 1 - n } else { n }
      _ = matcher.add(story, [("storm", 1)], expires: matcher.now + 1h / stories * story)
    }

    best = min(best, Clock.monotonic() - start)
    expected = if newest_first { stories } else { 5 }
    if matcher.retained(query) != expected { panic("the wrong stories were retained") }
  }

  best
}

fn main() -> u8 {
  oldest_first = time_reload(newest_first: false)
  newest_first = time_reload(newest_first: true)
  Console.print("{oldest_first} oldest first, and {newest_first} newest first")
  if newest_first <= oldest_first * allowed_slowdown { 0 } else { 1 }
}
