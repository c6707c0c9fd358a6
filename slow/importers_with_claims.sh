#!/bin/sh
# Checks that an importer can rely on the package's rules, as README.md suggests. A claim of its own
# makes it prove the package's again for its type of item, without the help of proofs/found/.
#
# Run it from the project's top. It takes about a minute for each type.
set -eu

package=$(pwd)
work=$(mktemp -d)
trap 'rm -rf "$work"' EXIT

# Takes a name for the project, how to declare Item, and an item.
expect_proved() (
  echo "$1"
  export STET_CACHE="$work/$1.cache"
  stet new "$work/$1" tool empty >/dev/null
  cd "$work/$1"
  stet add "$package" local/bestrecent >/dev/null
  cat >src/main.stet <<END
import local/bestrecent { Hit, Matcher }

$2

fn query_is_forgotten(take matcher: Matcher<Item>, item: Item, expires: Moment) -> Bool {
  claim result

  terms = [("storm", i32(1))]
  query = matcher.register(terms, places: 5)
  var list = List<Hit<Item>>()
  for update in matcher.add(item, terms, expires) { update.changes.replay(edit list) catch _ {} }

  (id, _) = matcher.add_provisional(item, terms, expires)
  _ = matcher.correct(id, item, terms, expires) catch _ {}
  _ = matcher.withdraw(id) catch _ {}
  matcher.confirm(id) catch _ {}
  _ = matcher.set_places(query, 1) catch _ { return false }
  if matcher.next_expiry() is some(due) {
    _ = matcher.advance(due) catch _ { return false }
  }

  matcher.unregister(query) and matcher.top(query) is none and matcher.retained(query) is none
}

fn main() {
  start = Clock.now()
  Console.print("{query_is_forgotten(Matcher<Item>.new(start), $3, start + 1h)}")
}
END
  stet prove
)

expect_proved text 'type Item = Text' '"story"'
expect_proved integer 'type Item = Int' 1

expect_proved texts 'data Item { id: Int, title: Text, url: Text }' \
  'Item { id: 1, title: "story", url: "/1" }'

expect_proved float 'data Item { title: Text, rating: F64 }' 'Item { title: "story", rating: 1.5 }'

expect_proved collections 'data Item { tags: Set<Text>, votes: Map<Text, Int> }' \
  'Item { tags: Set(), votes: Map() }'
