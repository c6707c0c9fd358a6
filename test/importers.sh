#!/bin/sh
# Checks that a new project which adds the package can be proved and released, and prints the right
# answer. It tries README.md's examples, and then every call with several types of item.
#
# The programs share a cache that starts empty. With --apart, each gets an empty one of its own.
set -eu

. test/importer_helpers.sh
apart=${1:-}

# Takes a name for the project and what it should print, and reads its main program.
expect_released() (
  if [ "$apart" = --apart ]; then cache=$1; else cache=shared; fi
  enter_new_importer "$1" "$cache"
  stet prove

  # A proof that passes for these types of item could still fail for another, so none may be needed.
  if ! stet prove --json | grep -q '"all_claims":\[\]'; then
    echo "$1 has no claims of its own, but had to prove the package's" >&2
    exit 1
  fi

  stet release
  printf '%s\n' "$2" >expected
  out/main | diff expected -
)

# Prints README.md's nth block of code in the given language.
readme_block() {
  awk -v fence="\`\`\`$1" -v wanted="$2" '/^```$/ { inside = 0 }
    inside && seen == wanted
    $0 == fence { seen += 1; inside = 1 }' README.md
}

expect_every_call_released() {
  answer="7 updates, 1 retained
true true
true"

  expect_released "$1" "$answer" <<END
import local/bestrecent { Hit, Matcher }

$2

fn item(n: Int) -> Item { $3 }

fn main() {
  start = Moment.epoch()
  var matcher = Matcher<Item>.new(start)
  query = matcher.register([("storm", 1)], places: 1)
  var updates = matcher.add(item(1), [("storm", 1)], start + 2h)
  (first, added) = matcher.add_provisional(item(2), [("storm", 2)], start + 1h)
  (second, corrected) = matcher.correct(first, item(3), [("storm", 3)], start + 1h)
  matcher.confirm(second)
  (third, offered) = matcher.add_provisional(item(4), [("storm", 4)], start + 1h)
  updates += added + corrected + offered + matcher.withdraw(third)
  updates += matcher.set_places(query, 2)
  if matcher.next_expiry() is some(due) { updates += matcher.advance(due) }

  var list = List<Hit<Item>>()
  for update in updates { update.changes.replay(edit list) }
  Console.print("{updates.size} updates, {matcher.retained(query) else 0} retained")
  Console.print("{matcher.top(query) == list} {list.map(hit => hit.item.value) == [item(1)]}")
  Console.print("{matcher.unregister(query)}")
}
END
}

for n in 1 2; do
  readme_block stet $n | expect_released "example$n" "$(readme_block text $n)"
done

for_each_item_type expect_every_call_released
