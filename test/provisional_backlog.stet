// Checks that every call stays quick however many items wait below a list, when some or all of them
// are provisional. Each kind of call is timed by itself, so that a quick one can't hide a slow one.
import bestrecent { ItemId, Matcher, Weight }
import random

const few = 2_000
const many = 64_000

// Visiting every retained item makes each call about 32 times as slow with many as with few.
const allowed_slowdown = 10

// A call that's quicker than this can't have visited them all, however it compares.
const quick_call = 5us

type Call = add | withdraw | correct | confirm | advance
type Order = best_first | worst_first | shuffled

// How long the lower scores live. Only if that's longer do final items wait too, so then every
// other item is final.
type Lives = same | shorter | longer | scattered

data Load { call: Call, order: Order, lives: Lives }

fn Load.expiry_of(self, rank: Int) -> Moment {
  seconds = match @lives {
    :same => many
    :shorter => many - rank
    :longer => 1 + rank
    :scattered => 1 + rank * 7919 % many
  }

  Moment.from_seconds(seconds)
}

// Fills a query, and returns the time that it takes to make the call once for each item.
fn time_once(load: Load, items: Size) -> Duration {
  var rng = random.new(1), ranks = List.filled_by(items, n => n)
  match load.order {
    :best_first => {}
    :worst_first => ranks.reverse()
    :shuffled => rng.shuffle(edit ranks)
  }

  var matcher = Matcher<Int>.new(Moment.epoch()), provisional = List<(ItemId, Int)>()
  query = matcher.register([("storm", -1)], places: 5)
  start = Clock.monotonic()
  for rank in ranks {
    terms = [("storm", Weight(rank))]
    if load.lives == :longer and rank % 2 == 0 {
      _ = matcher.add(rank, terms, load.expiry_of(rank))
    } else {
      provisional.push((matcher.add_provisional(rank, terms, load.expiry_of(rank)).0, rank))
    }
  }

  filled = Clock.monotonic()
  if matcher.retained(query) != items { panic("this load has no backlog to time") }

  match load.call {
    :add => return filled - start
    :withdraw => for (id, _) in provisional { _ = matcher.withdraw(id) }
    :confirm => for (id, _) in provisional { matcher.confirm(id) }
    :correct => for (id, rank) in provisional {
      _ = matcher.correct(id, rank, [("storm", Weight(rank + 1))], load.expiry_of(rank))
    }
    :advance => for _ in 0..items { _ = matcher.advance(matcher.now + 1s * (many / items)) }
  }

  Clock.monotonic() - filled
}

// Tries a few times, so that a busy machine doesn't fail the test.
fn stays_quick(load: Load) -> Bool {
  for _ in 0..3 {
    short = time_once(load, few) * 1000 / few
    long = time_once(load, many) * 1000 / many
    Console.print("{load}: {short} for 1,000 items of {few}, and {long} of {many}")
    if long <= max(short * allowed_slowdown, quick_call * 1000) { return true }
  }

  false
}

fn main() -> u8 {
  var failures = 0
  for call in Call.all {
    for order in Order.all {
      for lives in Lives.all {
        if not stays_quick(Load { call, order, lives }) { failures += 1 }
      }
    }
  }

  if failures == 0 { 0 } else { 1 }
}
