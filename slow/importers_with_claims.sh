#!/bin/sh
# Checks that an importer with a claim of its own can be proved. Any claim makes it prove the
# package's again for its type of item, without the help of proofs/found/.
#
# Run it from the project's top, after any change to core/. Each project takes up to a minute.
set -eu

. test/importer_helpers.sh

# Takes a name for the project, and reads its main program.
expect_proved() (
  enter_new_importer "$1" "$1"
  stet prove
)

expect_every_call_proved() {
  expect_proved "$1" <<END
import local/bestrecent { Hit, Matcher }

$2

fn item(n: Int) -> Item { $3 }

fn query_is_forgotten(take matcher: Matcher<Item>, story: Item, expires: Moment) -> Bool {
  claim result

  terms = [("storm", i32(1))]
  query = matcher.register(terms, places: 5)
  var list = List<Hit<Item>>()
  for update in matcher.add(story, terms, expires) { update.changes.replay(edit list) catch _ {} }

  (id, _) = matcher.add_provisional(story, terms, expires)
  _ = matcher.correct(id, story, terms, expires) catch _ {}
  _ = matcher.withdraw(id) catch _ {}
  matcher.confirm(id) catch _ {}
  _ = matcher.set_places(query, 1) catch _ { return false }
  if matcher.next_expiry() is some(due) {
    _ = matcher.advance(due) catch _ { return false }
  }

  matcher.unregister(query) and matcher.top(query) is none and matcher.retained(query) is none
}

fn main() {
  start = Clock.now()
  Console.print("{query_is_forgotten(Matcher<Item>.new(start), item(1), start + 1h)}")
}
END
}

for_each_item_type expect_every_call_proved

# This claim has nothing to do with the package.
expect_proved unrelated <<END
import local/bestrecent { Matcher }

fn larger(a: Int, b: Int) -> Int {
  claim result >= a and result >= b

  if a > b { a } else { b }
}

fn main() {
  var matcher = Matcher<Int>.new(Moment.epoch())
  _ = matcher.register([("storm", 1)], places: 1)
  Console.print("{matcher.add(larger(1, 2), [("storm", 1)], matcher.now + 1h).size}")
}
END
