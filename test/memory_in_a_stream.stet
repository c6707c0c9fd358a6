// Checks that a steady stream of items through one query needs no more memory as it goes on, even
// if no list changes and nothing is confirmed.
import bestrecent { Matcher, Weight }
import tasks

// Keeping even 8 bytes for each item would take eight times this limit.
const items = 1_000_000
const memory_limit = 1 << 20

type Fate = expires_final | expires_provisional | withdrawn | corrected

// Whether an item waits below the list, is discarded as it comes, or matches no query.
table Standing | term: Str | weight: Weight {
  waiting      | "storm"   | 3
  discarded    | "storm"   | 1
  unmatched    | "gull"    | 3
}

fn pass_items_through(fate: Fate, standing: Standing) {
  var matcher = Matcher<Int>.new(Moment.epoch())
  after_the_test = matcher.now + 2s * items
  _ = matcher.register([("storm", 1)], places: 1)
  _ = matcher.add_provisional(-1, [("storm", 4)], after_the_test)
  _ = matcher.add(-2, [("storm", 2)], after_the_test)

  terms = [(standing.term, standing.weight)]
  var latest = matcher.add_provisional(-3, terms, after_the_test).0
  for item in 0..items {
    updates = match fate {
      :expires_final => matcher.add(item, terms, matcher.now + 1s)
      :expires_provisional => matcher.add_provisional(item, terms, matcher.now + 10s).1
      :withdrawn => matcher.withdraw(matcher.add_provisional(item, terms, after_the_test).0)
      :corrected => {
        (id, changed) = matcher.correct(latest, item, terms, after_the_test)
        latest = id
        changed
      }
    }

    if updates.size + matcher.advance(matcher.now + 1s).size > 0 { panic("the list changed") }
  }
}

fn main() {
  for fate in Fate.all {
    for standing in Standing.all {
      Console.print("{fate}, {standing}")
      tasks.isolated(
        tasks.Limits { memory: memory_limit },
        f: () => pass_items_through(fate, standing),
      )
    }
  }
}
