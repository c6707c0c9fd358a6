# Shared by test/importers.sh and slow/importers_with_claims.sh, which source it from the project's
# top. It doesn't begin with #!, so it isn't run itself.

package=$(pwd)
work=$(mktemp -d)
trap 'rm -rf "$work"' EXIT

# Makes a project that adds the package, and goes to it. Takes the project's name and its cache's,
# and reads its main program.
enter_new_importer() {
  echo "$1"
  export STET_CACHE="$work/$2.cache"
  stet new "$work/$1" tool empty </dev/null >/dev/null
  cd "$work/$1"
  cat >src/main.stet
  stet add "$package" local/bestrecent >/dev/null
}

# Calls a function for each type of item, with a name for it, how to declare Item, and how to make
# one from the Int n.
for_each_item_type() {
  "$1" text 'type Item = Text' '"story {n}"'
  "$1" integer 'type Item = Int' 'n'

  "$1" texts 'data Item { id: Int, title: Text, url: Text }' \
    'Item { id: n, title: "story {n}", url: "/{n}" }'

  "$1" float 'data Item { title: Text, rating: F64 }' 'Item { title: "story {n}", rating: F64(n) }'

  "$1" collections 'data Item { tags: Set<Text>, votes: Map<Text, Int> }' \
    'Item { tags: Set.of(["tag {n}"]), votes: Map.of_pairs([("up", n)]) }'
}
