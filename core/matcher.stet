// The calls that the package offers, which bestrecent.stet exports.
import ./changes { Changes }
import ./hits { Hit, ItemId, Rank, Score, is_ranked }
import ./ranking {
  Ranking, contenders, contenders_ignore_other_ids, is_report_of, marked, stale_hits_do_not_matter,
  unexpired, with_hit, without_item,
}
import ./refusals { CannotSetPlaces, ClockWentBack, NotProvisional }
import ./schedule
import ./term_index { QueryId, TermIndex, Weight }
import ./timetable { Deadlines, Timetable }
import ./unconfirmed { Receipt, Unconfirmed }

part revising, matcher_definitions, matcher_proofs

// What one call did to one query's list.
pub data Update<T: Owned> { query: QueryId, changes: Changes<T> }

// Holds the queries, each with a Ranking of the hits that it retains. The first of those are its
// list. T is the caller's own type of item.
pub type Matcher<T: Owned> {
  pub readonly now: Moment,
  index: TermIndex = TermIndex.new(),
  rankings: Map<QueryId, Ranking<T>> = Map(),
  expiries: Timetable = Timetable.new(),
  unconfirmed: Unconfirmed = Unconfirmed.new(),
  queries_registered: Int = 0,
  items_added: Int = 0,
}
  claim every _, ranking in @rankings {
    every hit in ranking.full { Int(hit.id) < @items_added }
  }
  claim every query, _ in @rankings { Int(query) < @queries_registered }
  claim every query: QueryId { @rankings.has(query) or @index.lacks(query) }
  claim is_in_step(@expiries, @rankings)
  claim every _, ranking in @rankings { ranking.is_current(@now) }
  claim every id, receipt in @unconfirmed.receipts {
    Int(id) < @items_added and receipt.expires > @now
  }
  claim every query, ranking in @rankings {
    has_receipts(query, ranking, @unconfirmed, @index, @now)
  }
  claim every method { @queries_registered >= old @queries_registered }
  // A query keeps its terms for as long as it's registered.
  claim every method {
    every query: QueryId {
      if (old self).has(query) and @has(query) { @index.agrees_on(query, old @index) }
    }
  }

pub fn Matcher.new(now: Moment) -> Matcher<T> {
  claim result.now == now and result.items_added == 0
  claim every query: QueryId { not result.has(query) }
  claim every id: ItemId { not result.is_provisional(id) }

  Matcher { now }
}

// Starts an empty list of at most `places` hits, which only later arrivals can enter. The id is
// never used again by this matcher.
pub fn Matcher.register(edit self, terms: [(Str, Weight)], places: Size) -> QueryId {
  claim not (old self).has(result) and @has(result)
  claim @places(result) == places and @full_ranking(result).size == 0
  claim @has_terms(result, terms)
  claim every count: Size { @can_have_places(result, count) }
  claim @differs_only_in(result, old self)
  claim never panics except [next_number, term_index.add_weight]
  claim terminates

  // Ids only go up, even past those of queries that are gone.
  claim old @queries_registered <= Int(result) < @queries_registered

  query = QueryId(next_number(edit @queries_registered))
  @index.add(query, terms)
  proof other_queries_keep_receipts(old self, @index, query)
  @rankings[query] = Ranking.new(places)
  query
}

// Forgets a query and its list. Returns false if it wasn't registered.
pub fn Matcher.unregister(edit self, query: QueryId) -> Bool {
  claim result == (old self).has(query) and not @has(query)
  claim @differs_only_in(query, old self)
  claim never panics
  claim terminates

  proof timetable_has_room(@expiries, @rankings)
  removed = @rankings.swap_remove(query) else return false
  @index.remove(query)
  proof other_queries_keep_receipts(old self, @index, query)
  @expiries.move(query, from: removed.deadlines, to: Deadlines {})
  true
}

// Changes how many places a query's list has, and returns an update if the list changed. With
// fewer, it discards whatever can then no longer place. It refuses more until every item that the
// query has discarded has reached its expiry time, since the longer list could otherwise be wrong.
pub fn Matcher.set_places(edit self, query: QueryId, places: Size) -> List<Update<T>>
    fails CannotSetPlaces {
  claim succeeds == (old self).can_have_places(query, places)
  claim if fails { identical(self, old self) }
  claim if succeeds { @has(query) and @places(query) == places }
  claim @differs_only_in(query, old self) and identical(@index, old @index)
  claim identical(@full_ranking(query), (old self).full_ranking(query))
  claim never panics
  claim terminates
  claim if succeeds {
    are_reported(result, old @rankings, @rankings)
      and every update in result { update.query == query }
  }

  proof timetable_has_room(@expiries, @rankings)
  edit ranking = @rankings.get(query) else fail CannotSetPlaces { query, reason: :not_registered }
  if places > ranking.places and ranking.discarded_until() is some(time) and time > @now {
    fail CannotSetPlaces { query, reason: :discarded_until(time) }
  }

  now: ProofOnly<Moment> = proof_only(@now)
  report = change_ranking(edit ranking, query, edit @expiries, (edit resized) => {
    resized.set_places(places, now)
  })

  if report is some(changed) { [Update { query, changes: changed }] } else { [] }
}

// Offers an item to each query that shares a term with it, unless it has already expired. Returns
// an update for each list that changed, in order of registration.
pub fn Matcher.add(
  edit self,
  take item: T,
  terms: [(Str, Weight)],
  expires: Moment,
) -> List<Update<T>> {
  claim @now == old @now and @has_queries_of(old self)
  claim @items_added == old @items_added + 1
  claim never panics except [next_number, term_index.add_product]
  claim terminates
  claim are_reported(result, old @rankings, @rankings) and are_in_order(result)
  claim every shared: Frozen<T> {
    if identical(shared.value, old item) {
      @has_taken_in(shared, terms, expires, old self, replaced: none)
    }
  }

  claim @has_provisional_items_of(old self, settled: none, new_until: none)

  @take_in(item, terms, expires, is_final: true).1
}

// Like `add`, but the item is provisional. Until it's confirmed, it's never a reason to discard
// another, so the queries retain more. Returns its id, and the updates.
pub fn Matcher.add_provisional(
  edit self,
  take item: T,
  terms: [(Str, Weight)],
  expires: Moment,
) -> (ItemId, List<Update<T>>) {
  claim @now == old @now and @has_queries_of(old self)
  claim @items_added == old @items_added + 1 and Int(result.0) == old @items_added
  claim never panics except [next_number, term_index.add_product]
  claim terminates
  claim are_reported(result.1, old @rankings, @rankings) and are_in_order(result.1)
  claim every shared: Frozen<T> {
    if identical(shared.value, old item) {
      @has_taken_in(shared, terms, expires, old self, replaced: none)
    }
  }

  claim @has_provisional_items_of(old self, settled: none, new_until: expires)

  @take_in(item, terms, expires, is_final: false)
}

// Takes back a provisional item, so that each list is what it would be if the item had never
// arrived. Returns updates as `add` does.
pub fn Matcher.withdraw(edit self, id: ItemId) -> List<Update<T>> fails NotProvisional {
  claim succeeds == (old self).is_provisional(id)
  claim if fails { identical(self, old self) }
  claim @now == old @now and @items_added == old @items_added and @has_queries_of(old self)
  claim never panics except [term_index.add_product]
  claim terminates
  claim if succeeds {
    are_reported(result, old @rankings, @rankings) and are_in_order(result)
  }

  claim if succeeds {
    every query: QueryId {
      identical(@full_ranking(query), without_item((old self).full_ranking(query), id))
    }
  }

  claim @has_provisional_items_of(old self, settled: id, new_until: none)

  withdrawn = redeem(edit @unconfirmed, @index, id) else fail NotProvisional { id }
  proof receipt_finds_every_hit(old self, withdrawn)
  revision = Revision<T> { withdrawn }
  updates = revise_rankings(edit @rankings, edit @expiries, revision)
  proof rankings_follow_revision(old self, revision, @rankings, @unconfirmed)
  updates
}

// Withdraws a provisional item and adds another, in one step. Returns the new item's id, and an
// update with the net change for each list that changed.
pub fn Matcher.correct(
  edit self,
  id: ItemId,
  take item: T,
  terms: [(Str, Weight)],
  expires: Moment,
) -> (ItemId, List<Update<T>>) fails NotProvisional {
  claim succeeds == (old self).is_provisional(id)
  claim if fails { identical(self, old self) }
  claim @now == old @now and @has_queries_of(old self)
  claim if succeeds {
    @items_added == old @items_added + 1 and Int(result.0) == old @items_added
  }

  claim never panics except [next_number, term_index.add_product]
  claim terminates
  claim if succeeds {
    are_reported(result.1, old @rankings, @rankings) and are_in_order(result.1)
  }

  claim every shared: Frozen<T> {
    if succeeds and identical(shared.value, old item) {
      @has_taken_in(shared, terms, expires, old self, replaced: id)
    }
  }

  claim if succeeds {
    @has_provisional_items_of(old self, settled: id, new_until: expires)
  }

  if not @unconfirmed.receipts.has(id) { fail NotProvisional { id } }
  @take_in(item, terms, expires, is_final: false, replaced: id)
}

// Makes a provisional item final, and discards whatever can then no longer place. No list changes.
pub fn Matcher.confirm(edit self, id: ItemId) fails NotProvisional {
  claim succeeds == (old self).is_provisional(id)
  claim if fails { identical(self, old self) }
  claim @now == old @now and @items_added == old @items_added and @has_queries_of(old self)
  claim never panics except [term_index.add_product]
  claim terminates
  claim every query: QueryId {
    identical(@full_ranking(query), (old self).full_ranking(query))
  }

  claim @has_provisional_items_of(old self, settled: id, new_until: none)

  confirmed = redeem(edit @unconfirmed, @index, id) else fail NotProvisional { id }
  proof receipt_finds_every_hit(old self, confirmed)
  confirm_in_rankings(edit @rankings, edit @expiries, confirmed)
}

// Moves the clock forward, and drops the items that expire at or before `now`. Returns one update
// for each list that changed, in order of registration, however many of its hits expired.
pub fn Matcher.advance(edit self, now: Moment) -> List<Update<T>> fails ClockWentBack {
  claim never panics
  claim terminates
  claim fails == (now < old @now)
  claim if fails { identical(self, old self) }
  claim if succeeds {
    @now == now and @items_added == old @items_added and @has_queries_of(old self)
  }

  claim if succeeds {
    are_reported(result, old @rankings, @rankings) and are_in_order(result)
  }

  claim if succeeds {
    every query: QueryId {
      identical(@full_ranking(query), unexpired((old self).full_ranking(query), now))
    }
  }

  claim if succeeds {
    every id: ItemId {
      until = (old self).provisional_until(id)
      @provisional_until(id) == if until is some(time) and time > now { until } else { none }
    }
  }

  // A caller who sleeps until `next_expiry` misses no change, and doesn't wake for nothing.
  claim if succeeds {
    (result.size > 0) == ((old self).next_expiry() is some(due) and due <= now)
  }

  if now < @now { fail ClockWentBack { now: @now, asked: now } }
  @now = now
  @unconfirmed.expire(now)

  updates = expire_rankings(edit @rankings, edit @expiries, now)

  // This spares a long search, which could fail in an importer with claims.
  prove every query, ranking in @rankings {
    has_receipts(query, ranking, @unconfirmed, @index, now)
      and every hit in ranking.full { Int(hit.id) < @items_added }
  } by {
    ranking_follows_expiry(old self, query, ranking, @unconfirmed, now)
  }

  updates
}

// Returns a query's list, best first, or none if it isn't registered.
pub fn Matcher.top(self, query: QueryId) -> List<Hit<T>>? {
  claim (result is not none) == @has(query)
  claim never panics
  claim terminates
  claim is_ranked(@full_ranking(query))
  claim if result is some(list) { identical(list, @full_top(query)) }

  // It's the same list that the claims about updates describe.
  claim if result is some(list) { identical(list, @rankings[query].full_top()) }

  ranking = try @rankings.get(query)
  proof stale_hits_do_not_matter(ranking, @now)
  ranking.top()
}

// Returns how many items a query retains, in its list or waiting below it, or none if it isn't
// registered.
pub fn Matcher.retained(self, query: QueryId) -> Size? {
  claim (result is not none) == @has(query)
  claim never panics
  claim terminates
  claim if result is some(count) {
    count == contenders(@full_ranking(query), @places(query), @provisional_ids()).size
  }

  ranking = try @rankings.get(query)
  proof stale_hits_do_not_matter(ranking, @now)
  proof rankings_know_what_is_provisional(self, query)
  ranking.retained()
}

// Returns the earliest time at which `advance` would change a list, or none if they're all empty.
// An item that's in no list may expire sooner, so also advance to the present before each call that
// adds, withdraws, corrects or confirms an item, or changes a list's places.
pub fn Matcher.next_expiry(self) -> Moment? {
  claim never panics
  claim terminates
  claim every query: QueryId {
    every hit in @full_top(query) { result is some(time) and time <= hit.expires }
  } by {
    listed_hits_are_scheduled(self, query)
  }

  claim if result is some(time) {
    any query: QueryId {
      any hit in @full_top(query) { hit.expires == time }
    }
  }

  // A caller who sleeps until then never spins.
  claim if result is some(time) { time > @now }

  proof rankings_are_current(self)
  (try @expiries.listed.first()).0
}

// Returns the count, and adds one to it. This panics only after 2^63 - 1 calls.
pub fn next_number(edit count: Int) -> Int { replace(edit count, count + 1) }
