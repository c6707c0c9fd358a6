// Measures the memory that bursts leave behind. A query should keep it only for the items that it
// still retains, however the others went. Once a few queries have had a burst, the matcher has held
// as much as it ever will, so the other queries' bursts may add only what stays.
import bestrecent { ItemId, Matcher, QueryId, Weight }
import random
import runtime
import tasks

const year = 24h * 365

// What stays may have room to grow, and the heap is measured in whole pages.
const bytes_per_query = 256
const bytes_per_lasting_item = 768
const spare_bytes = 128 << 10

type Fate = expires | withdrawn | corrected | overtaken | outconfirmed | fewer_places

// About one item in `rarity` outlives the burst.
data Load { fate: Fate, burst: Size, rarity: Size }

// Gives a query a burst of waiting items, and has most of them go. Returns how many stay.
fn Load.pass_through(
  self,
  edit matcher: Matcher<Int>,
  query: QueryId,
  edit rng: random.Rng,
) -> Int {
  term = "w{Int(query)}"
  end = matcher.now + 1m
  var passing = List<ItemId>()
  for item in 0..@burst {
    lasts = rng.below(@rarity) == 0
    terms = [(term[..], Weight(rng.below(1000)))]
    (id, _) = matcher.add_provisional(item, terms, if lasts { matcher.now + year } else { end })
    if not lasts { passing.push(id) }
  }

  lasting = @burst - passing.size
  better = [(term[..], Weight(1000))]
  rng.shuffle(edit passing)
  match @fate {
    :expires => {}
    :withdrawn => for id in passing { _ = matcher.withdraw(id) }
    :corrected => for id in passing { _ = matcher.correct(id, 0, [("gull", 1)], end) }
    :overtaken => for _ in 0..2 { _ = matcher.add(0, better, end) }
    :outconfirmed => for _ in 0..2 { matcher.confirm(matcher.add_provisional(0, better, end).0) }
    :fewer_places => {
      _ = matcher.add(0, better, end)
      _ = matcher.set_places(query, 1)
    }
  }

  _ = matcher.advance(end)
  if matcher.retained(query) != 1 + lasting { panic("the burst should have gone") }
  lasting
}

// How many bursts it takes for any room that they leave behind to show.
fn turns(burst: Size) -> Size { 100 + 50_000 / burst }

fn memory_left() -> Int { runtime.read(:memory_left) else panic("it has a limit") }

fn Load.stays_level(self) -> Bool {
  var matcher = Matcher<Int>.new(Moment.epoch()), rng = random.new(@burst)
  queries = List.filled_by(turns(@burst), n => matcher.register([("w{n}", 1)], places: 2))
  for n in 0..queries.size { _ = matcher.add(-1, [("w{n}", -1)], matcher.now + 2 * year) }

  for query in queries[..3] { _ = @pass_through(edit matcher, query, edit rng) }
  before = memory_left()
  lasting = queries[3..].sum(query => @pass_through(edit matcher, query, edit rng))
  growth = before - memory_left()

  allowed = spare_bytes + queries.size * bytes_per_query + lasting * bytes_per_lasting_item
  Console.print("{self}: grew by {growth} bytes, and may by {allowed}")

  // This also keeps the matcher from being freed before it's measured.
  matcher.next_expiry() is not none and growth <= allowed
}

// Likewise, a term keeps memory only for the queries that still have it.
fn terms_stay_level(burst: Size) -> Bool {
  var matcher = Matcher<Int>.new(Moment.epoch()), before = 0
  terms = turns(burst)
  for n in 0..terms { _ = matcher.register([("w{n}", 1)], places: 1) }

  for n in 0..terms {
    if n == 3 { before = memory_left() }
    queries = List.filled_by(burst, _ => matcher.register([("w{n}", 1)], places: 1))
    for query in queries { _ = matcher.unregister(query) }
  }

  growth = before - memory_left()
  allowed = spare_bytes + terms * bytes_per_query
  Console.print("{burst} queries for each term: grew by {growth} bytes, and may by {allowed}")
  matcher.add(0, [("w0", 1)], matcher.now + 1m).size == 1 and growth <= allowed
}

fn main() -> u8 {
  limits = tasks.Limits { memory: 1 << 30 }
  var rng = random.new(1), failures = 0
  for fate in Fate.all {
    for smallest in [20, 200, 4000] {
      for rarity in [50 + rng.below(200), 1_000_000] {
        load = Load { fate, burst: smallest + rng.below(smallest), rarity }
        if not tasks.isolated(limits, f: () => load.stays_level()) { failures += 1 }
      }
    }
  }

  for burst in [200, 4000] {
    if not tasks.isolated(limits, f: () => terms_stay_level(burst)) { failures += 1 }
  }

  if failures == 0 { 0 } else { 1 }
}
