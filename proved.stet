// What a user of the package can count on, in terms of the calls that they make. These don't name
// the Matcher's fields, so they would catch a mistake in the definitions that its own claims use.
import ./bestrecent { Changes, Hit, ItemId, Matcher, QueryId, Score, Update, Weight }
import ./core/arrival_order { are_alike, are_provisional_alike, has_all_of, has_no_full_ties }
import ./core/matcher { next_number }
import ./core/ranking { without_item }
import ./core/term_index

// A new query shows the next item just when the two share a term, and scores it by the terms that
// were passed to `register` and `add`.
pub fn first_list(
  take matcher: Matcher<Text>,
  wanted: [(Str, Weight)],
  places: Size,
  item: Text,
  found: [(Str, Weight)],
  expires: Moment,
) -> List<Hit<Text>>? {
  spec is_match = any a in wanted {
    any b in found { a.0 == b.0 }
  }

  spec score = found.sum(b => wanted.sum(a => if a.0 == b.0 { Int(a.1) } else { 0 }) * b.1)

  claim if is_match and places > 0 and expires > (old matcher).now {
    result is some([hit])
      and hit.item.value == item
      and hit.score == score
      and hit.expires == expires
  } else {
    result is some([])
  }

  query = matcher.register(wanted, places)
  prove matcher.score(query, found) == score
  spec earlier = matcher
  _ = matcher.add(item, found, expires)
  spec shared = Frozen.of(item)
  prove matcher.has_taken_in(shared, found, expires, earlier, replaced: none)

  matcher.top(query)
}

// A list never shows an item that has expired.
pub proof fn nothing_stale_is_shown(matcher: Matcher<Text>, query: QueryId) {
  claim if matcher.top(query) is some(list) {
    every hit in list { hit.expires > matcher.now }
  }
}

// If two queries have matched the same unexpired items, in any order, they show the same list, so
// long as no two items tie on both score and expiry. If the same ones are provisional, they retain
// as many too.
pub proof fn order_of_arrival_is_ignored(one: Matcher<Text>, other: Matcher<Text>, query: QueryId) {
  spec ours = one.full_ranking(query)
  spec theirs = other.full_ranking(query)

  require one.has(query), other.has(query), one.places(query) == other.places(query)
  require has_all_of(ours, theirs), has_all_of(theirs, ours)
  require has_no_full_ties(ours), has_no_full_ties(theirs)

  claim one.top(query) is some(a) and other.top(query) is some(b) and are_alike(a, b)
  claim if are_provisional_alike(ours, theirs, one.provisional_ids(), other.provisional_ids()) {
    one.retained(query) == other.retained(query)
  } by {
    arrival_order.alike_have_as_many_contenders(
      ours,
      theirs,
      one.places(query),
      one.provisional_ids(),
      other.provisional_ids(),
    )
  }

  arrival_order.same_items_rank_alike(ours, theirs)
}

// Whether a copy of a query's old list accepts its update, if it has one, and then equals the list
// that the matcher has now.
fn replay_catches_up<T: Owned + Copy + Equal>(
  take list: List<Hit<T>>,
  updates: [Update<T>],
  query: QueryId,
  matcher: Matcher<T>,
) -> Bool {
  if updates.first_where(update => update.query == query) is some(update) {
    update.changes.replay(edit list) catch _ { return false }
  }

  matcher.top(query) == list
}

// A copy of a list that's kept from the updates alone stays equal to the real one, after each kind
// of call.
pub fn copy_follows_add(
  take matcher: Matcher<Text>,
  query: QueryId,
  item: Text,
  terms: [(Str, Weight)],
  expires: Moment,
) -> Bool {
  claim result
  claim never panics except [next_number, term_index.add_product]

  before = matcher.top(query) else return true
  updates = matcher.add(item, terms, expires)
  replay_catches_up(before, updates, query, matcher)
}

// This one has items of Int, so that `replay` is proved for those too.
pub fn copy_follows_advance(take matcher: Matcher<Int>, query: QueryId, now: Moment) -> Bool {
  claim result
  claim never panics

  before = matcher.top(query) else return true
  updates = matcher.advance(now) catch _ { List<Update<Int>>() }
  replay_catches_up(before, updates, query, matcher)
}

pub fn copy_follows_withdraw(take matcher: Matcher<Text>, query: QueryId, id: ItemId) -> Bool {
  claim result

  before = matcher.top(query) else return true
  updates = matcher.withdraw(id) catch _ { List<Update<Text>>() }
  replay_catches_up(before, updates, query, matcher)
}

pub fn copy_follows_correct(
  take matcher: Matcher<Text>,
  query: QueryId,
  id: ItemId,
  item: Text,
  terms: [(Str, Weight)],
  expires: Moment,
) -> Bool {
  claim result

  before = matcher.top(query) else return true
  (_, updates) = matcher.correct(id, item, terms, expires) catch _ { (id, List<Update<Text>>()) }
  replay_catches_up(before, updates, query, matcher)
}

pub fn copy_follows_set_places(
  take matcher: Matcher<Text>,
  query: QueryId,
  changed: QueryId,
  places: Size,
) -> Bool {
  claim result

  before = matcher.top(query) else return true
  updates = matcher.set_places(changed, places) catch _ { List<Update<Text>>() }
  replay_catches_up(before, updates, query, matcher)
}

// A list that's allowed to change its places misses no unexpired match, whatever had been
// discarded.
pub fn list_with_places(
  take matcher: Matcher<Text>,
  query: QueryId,
  places: Size,
) -> List<Hit<Text>>? {
  spec ranked = (old matcher).full_ranking(query)

  claim if result is some(list) { identical(list, ranked[..min(places, ranked.size)]) }
  claim if (old matcher).has(query) and places <= (old matcher).places(query) { result is not none }

  _ = matcher.set_places(query, places) catch _ { return none }
  matcher.top(query)
}

// Whether a list grows or shrinks, the hits that it keeps stay where they are.
pub fn kept_hits_stay_put(take matcher: Matcher<Text>, query: QueryId, places: Size) -> Bool {
  claim result

  before = matcher.top(query) else return true
  _ = matcher.set_places(query, places) catch _ { return matcher.top(query) == before }
  after = matcher.top(query) else return false
  after.first_items(before.size) == before.first_items(places)
}

// Changing one query's places, or failing to, does nothing to another.
pub fn other_query_is_left_alone(
  take matcher: Matcher<Text>,
  query: QueryId,
  other: QueryId,
  places: Size,
) -> Bool {
  claim result or other == query

  before = (matcher.top(other), matcher.retained(other))
  _ = matcher.set_places(query, places) catch _ {}
  (matcher.top(other), matcher.retained(other)) == before
}

// No list shows an item that has just been withdrawn.
pub fn withdrawn_item_is_not_shown(
  take matcher: Matcher<Text>,
  query: QueryId,
  id: ItemId,
) -> Bool {
  claim result

  _ = matcher.withdraw(id) catch _ { return true }
  list = matcher.top(query) else return true
  list.all(hit => hit.id != id)
}

// A new provisional item can be withdrawn, and whatever it outranked, that leaves no hole.
pub fn withdrawal_leaves_no_hole(
  take matcher: Matcher<Text>,
  query: QueryId,
  item: Text,
  terms: [(Str, Weight)],
  expires: Moment,
) -> Bool {
  claim result == (expires > (old matcher).now)

  before = matcher.top(query)
  spec ranked = matcher.full_ranking(query)
  spec earlier = matcher
  (id, _) = matcher.add_provisional(item, terms, expires)
  spec shared = Frozen.of(item)
  prove matcher.has_taken_in(shared, terms, expires, earlier, replaced: none)
  prove every hit in ranked { hit.id != id }
  proof if Score.of(matcher.score(query, terms)) is some(score) {
    ranking.withdrawal_undoes_arrival(ranked, Hit { id, score, expires, item: shared })
  }

  prove identical(without_item(matcher.full_ranking(query), id), ranked)
  _ = matcher.withdraw(id) catch _ { return false }
  matcher.top(query) == before
}

// Confirming an item changes no list, and nobody can then take the item back.
pub fn confirmed_item_stays(take matcher: Matcher<Text>, query: QueryId, id: ItemId) -> Bool {
  claim result

  before = matcher.top(query)
  matcher.confirm(id) catch _ {}
  _ = matcher.withdraw(id) catch _ { return matcher.top(query) == before }
  false
}

// Changes that are replayed twice in a row, on any list, are refused the second time. Empty ones
// aren't, but no update is empty.
pub fn repeat_is_refused(repeated: Changes<Text>, take list: List<Hit<Text>>) -> Bool {
  claim result or repeated.are_empty()

  repeated.replay(edit list) catch _ {}

  // An entry's id is now in the list. With no entries, the last position is gone, and the hit that
  // stood there had to exit or move.
  after_first = copy list
  repeated.replay(edit list) catch _ { return list == after_first }
  false
}

// An importer that has any claim of its own proves the calls again for its type of item. That's
// hardest if the type holds a float, so this one does, and goes through every call.
pub data Reading { name: Text, level: F64 }

// A query that's unregistered is forgotten, whatever it held.
pub fn query_is_forgotten(
  take matcher: Matcher<Reading>,
  item: Reading,
  terms: [(Str, Weight)],
  expires: Moment,
) -> Bool {
  claim result

  query = matcher.register(terms, places: 5)
  updates = matcher.add(item, terms, expires)
  var list = List<Hit<Reading>>()
  if updates.first_where(update => update.query == query) is some(update) {
    update.changes.replay(edit list) catch _ {}
  }

  (id, _) = matcher.add_provisional(item, terms, expires)
  _ = matcher.correct(id, item, terms, expires) catch _ {}
  _ = matcher.withdraw(id) catch _ {}
  matcher.confirm(id) catch _ {}
  _ = matcher.set_places(query, 1) catch _ { return false }

  if matcher.next_expiry() is some(due) {
    _ = matcher.advance(due) catch _ { return false }
  }

  matcher.unregister(query) and matcher.top(query) is none and matcher.retained(query) is none
}
