// Checks that a dashboard can reload the last hour's stories newest first, as most feeds list them.
// If they tie, only five are retained. If the older ones score more, each outranks the last and
// expires sooner, and all of them have to be retained.
import bestrecent { Matcher, Weight }
import ./timing { best_of }

const stories = 50_000

// Retaining them all is a few times as slow as retaining five. Visiting every retained story for
// each arrival makes it hundreds of times as slow.
const allowed_slowdown = 40

fn time_reload(newest_first: Bool, are_tied: Bool) -> Duration {
  var matcher = Matcher<Int>.new(Moment.epoch())
  query = matcher.register([("storm", 1)], places: 5)
  start = Clock.monotonic()
  for n in 1..=stories {
    story = if newest_first { stories + 1 - n } else { n }
    weight = Weight(if are_tied { 1 } else { stories + 1 - story })
    _ = matcher.add(story, [("storm", weight)], expires: matcher.now + 1h / stories * story)
  }

  time = Clock.monotonic() - start
  expected = if are_tied { 5 } else { stories }
  if matcher.retained(query) != expected { panic("the wrong stories were retained") }
  time
}

fn main() -> u8 {
  oldest_first = best_of(3, () => time_reload(newest_first: false, are_tied: true))
  newest_first = best_of(3, () => time_reload(newest_first: true, are_tied: true))
  all_waiting = best_of(3, () => time_reload(newest_first: true, are_tied: false))
  Console.print(
    "{oldest_first} oldest first, {newest_first} newest first, {all_waiting} if all wait"
  )
  if max(newest_first, all_waiting) <= oldest_first * allowed_slowdown { 0 } else { 1 }
}
