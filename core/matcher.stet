// The calls that the package offers, which bestrecent.stet exports.
import ./changes { Changes }
import ./hits { Hit, ItemId, Rank, Score, is_ranked }
import ./ranking { Ranking, contenders, is_report_of, marked, unexpired, with_hit, without_item }
import ./schedule
import ./term_index { QueryId, TermIndex, Weight }
import ./timetable { Deadlines, Timetable }
import ./unconfirmed { Receipt, Unconfirmed }

part revising, matcher_proofs

// What one call did to one query's list.
pub data Update<T: Owned> { query: QueryId, changes: Changes<T> }

// The clock can't go back, since the items that have expired are gone.
pub data ClockWentBack { now: Moment, asked: Moment }

ClockWentBack is Shown {
  fn text(self) -> Text { "the clock can't go back from {@now} to {@asked}" }
}

// The item is final, expired, withdrawn or replaced by a correction, or hasn't arrived.
pub data NotProvisional { id: ItemId }

NotProvisional is Shown {
  fn text(self) -> Text { "no unexpired provisional item has the id {Int(@id)}" }
}

pub data CannotSetPlaces { query: QueryId, reason: PlacesRefusal }

pub type PlacesRefusal =
  | not_registered
  // A longer list might need items that the query has discarded. The last of them expires then.
  | discarded_until(Moment)

CannotSetPlaces is Shown {
  fn text(self) -> Text {
    match @reason {
      :not_registered => "can't set the places of query {Int(@query)}, since it isn't registered"
      :discarded_until(time) => "can't give query {Int(@query)} more places before {time}, "
        + "since it has discarded items that a longer list might need"
    }
  }
}

// Holds the queries and their lists. T is the caller's own type of item.
pub type Matcher<T: Owned> {
  pub readonly now: Moment,
  index: TermIndex = TermIndex.new(),
  rankings: Map<QueryId, Ranking<T>> = Map(),
  expiries: Timetable = Timetable.new(),
  unconfirmed: Unconfirmed = Unconfirmed.new(),
  queries_registered: Int = 0,
  items_added: Int = 0,
}
  claim every _, list in @rankings {
    every hit in list.full { Int(hit.id) < @items_added }
  }
  claim every query, _ in @rankings { Int(query) < @queries_registered }
  claim every query: QueryId { @rankings.has(query) or @index.lacks(query) }
  claim is_in_step(@expiries, @rankings)
  claim every _, list in @rankings { list.is_current(@now) }
  claim every id, receipt in @unconfirmed.receipts {
    Int(id) < @items_added and receipt.expires > @now
  }
  claim every query, list in @rankings { has_receipts(query, list, @unconfirmed, @index, @now) }
  claim every method { @queries_registered >= old @queries_registered }
  // A query keeps its terms for as long as it's registered.
  claim every method {
    every query: QueryId {
      if (old self).has(query) and @has(query) { @index.agrees_on(query, old @index) }
    }
  }

pub fn Matcher.new(now: Moment) -> Matcher<T> {
  claim result.now == now and result.items_added == 0
  claim every query: QueryId { not result.has(query) }
  claim every id: ItemId { not result.is_provisional(id) }

  Matcher { now }
}

// Starts an empty list of at most `places` hits, which only later arrivals can enter. The id is
// never used again by this matcher.
pub fn Matcher.register(edit self, terms: [(Str, Weight)], places: Size) -> QueryId {
  claim not (old self).has(result) and @has(result)
  claim @places(result) == places and @full_ranking(result).size == 0
  claim @has_terms(result, terms)
  claim every count: Size { @can_have_places(result, count) }
  claim @differs_only_in(result, old self)
  claim never panics except [next_number, term_index.add_weight]
  claim terminates

  // Ids only go up, even past those of queries that are gone.
  claim old @queries_registered <= Int(result) < @queries_registered

  query = QueryId(next_number(edit @queries_registered))
  @index.add(query, terms)
  proof other_queries_keep_receipts(old self, @index, query)
  @rankings[query] = Ranking.new(places)
  query
}

// Forgets a query and its list. Returns false if it wasn't registered.
pub fn Matcher.unregister(edit self, query: QueryId) -> Bool {
  claim result == (old self).has(query) and not @has(query)
  claim @differs_only_in(query, old self)
  claim never panics
  claim terminates

  proof timetable_has_room(@expiries, @rankings)
  removed = @rankings.swap_remove(query) else return false
  @index.remove(query)
  proof other_queries_keep_receipts(old self, @index, query)
  @expiries.move(query, from: removed.deadlines, to: Deadlines {})
  true
}

// Changes how many places a query's list has, and returns an update if the list changed. With
// fewer, it discards whatever can then no longer place. It refuses more until every item that the
// query has discarded has reached its expiry time, since the longer list could otherwise be wrong.
pub fn Matcher.set_places(edit self, query: QueryId, places: Size) -> List<Update<T>>
    fails CannotSetPlaces {
  claim succeeds == (old self).can_have_places(query, places)
  claim if fails { identical(self, old self) }
  claim if succeeds { @has(query) and @places(query) == places }
  claim @differs_only_in(query, old self) and identical(@index, old @index)
  claim identical(@full_ranking(query), (old self).full_ranking(query))
  claim never panics
  claim terminates
  claim if succeeds {
    are_reported(result, old @rankings, @rankings)
      and every update in result { update.query == query }
  }

  proof timetable_has_room(@expiries, @rankings)
  edit list = @rankings.get(query) else fail CannotSetPlaces { query, reason: :not_registered }
  if places > list.places and list.discarded_until() is some(time) and time > @now {
    fail CannotSetPlaces { query, reason: :discarded_until(time) }
  }

  was_due = list.deadlines
  report = list.set_places(places, proof_only(@now))
  @expiries.move(query, from: was_due, to: list.deadlines)
  if report is some(changed) { [Update { query, changes: changed }] } else { [] }
}

// Offers an item to each query that shares a term with it, unless it has already expired. Returns
// an update for each list that changed, in order of registration.
pub fn Matcher.add(
  edit self,
  take item: T,
  terms: [(Str, Weight)],
  expires: Moment,
) -> List<Update<T>> {
  claim @now == old @now and @has_queries_of(old self)
  claim @items_added == old @items_added + 1
  claim never panics except [next_number, term_index.add_product]
  claim terminates
  claim are_reported(result, old @rankings, @rankings) and are_in_order(result)
  claim every shared: Frozen<T> {
    if identical(shared.value, old item) {
      @has_taken_in(shared, terms, expires, old self, replaced: none)
    }
  }

  claim @has_provisional_items_of(old self, settled: none, new_until: none)

  @take_in(item, terms, expires, is_final: true).1
}

// Like `add`, but the item is provisional. Until it's confirmed, it's never a reason to discard
// another, so the queries retain more. Returns its id, and the updates.
pub fn Matcher.add_provisional(
  edit self,
  take item: T,
  terms: [(Str, Weight)],
  expires: Moment,
) -> (ItemId, List<Update<T>>) {
  claim @now == old @now and @has_queries_of(old self)
  claim @items_added == old @items_added + 1 and Int(result.0) == old @items_added
  claim never panics except [next_number, term_index.add_product]
  claim terminates
  claim are_reported(result.1, old @rankings, @rankings) and are_in_order(result.1)
  claim every shared: Frozen<T> {
    if identical(shared.value, old item) {
      @has_taken_in(shared, terms, expires, old self, replaced: none)
    }
  }

  claim @has_provisional_items_of(old self, settled: none, new_until: expires)

  @take_in(item, terms, expires, is_final: false)
}

// Takes back a provisional item, so that each list is what it would be if the item had never
// arrived. Returns updates as `add` does.
pub fn Matcher.withdraw(edit self, id: ItemId) -> List<Update<T>> fails NotProvisional {
  claim succeeds == (old self).is_provisional(id)
  claim if fails { identical(self, old self) }
  claim @now == old @now and @items_added == old @items_added and @has_queries_of(old self)
  claim never panics except [term_index.add_product]
  claim terminates
  claim if succeeds {
    are_reported(result, old @rankings, @rankings) and are_in_order(result)
  }

  claim if succeeds {
    every query: QueryId {
      identical(@full_ranking(query), without_item((old self).full_ranking(query), id))
    }
  }

  claim @has_provisional_items_of(old self, settled: id, new_until: none)

  withdrawn = redeem(edit @unconfirmed, @index, id) else fail NotProvisional { id }
  proof receipt_finds_every_hit(old self, withdrawn)
  revision = Revision<T> { withdrawn }
  updates = revise_lists(edit @rankings, edit @expiries, revision)
  proof lists_follow_revision(old self, revision, @rankings, @unconfirmed)
  updates
}

// Withdraws a provisional item and adds another, in one step. Returns the new item's id, and an
// update with the net change for each list that changed.
pub fn Matcher.correct(
  edit self,
  id: ItemId,
  take item: T,
  terms: [(Str, Weight)],
  expires: Moment,
) -> (ItemId, List<Update<T>>) fails NotProvisional {
  claim succeeds == (old self).is_provisional(id)
  claim if fails { identical(self, old self) }
  claim @now == old @now and @has_queries_of(old self)
  claim if succeeds {
    @items_added == old @items_added + 1 and Int(result.0) == old @items_added
  }

  claim never panics except [next_number, term_index.add_product]
  claim terminates
  claim if succeeds {
    are_reported(result.1, old @rankings, @rankings) and are_in_order(result.1)
  }

  claim every shared: Frozen<T> {
    if succeeds and identical(shared.value, old item) {
      @has_taken_in(shared, terms, expires, old self, replaced: id)
    }
  }

  claim if succeeds {
    @has_provisional_items_of(old self, settled: id, new_until: expires)
  }

  if not @unconfirmed.receipts.has(id) { fail NotProvisional { id } }
  @take_in(item, terms, expires, is_final: false, replaced: id)
}

// Makes a provisional item final, and discards whatever can then no longer place. No list changes.
pub fn Matcher.confirm(edit self, id: ItemId) fails NotProvisional {
  claim succeeds == (old self).is_provisional(id)
  claim if fails { identical(self, old self) }
  claim @now == old @now and @items_added == old @items_added and @has_queries_of(old self)
  claim never panics except [term_index.add_product]
  claim terminates
  claim every query: QueryId {
    identical(@full_ranking(query), (old self).full_ranking(query))
  }

  claim @has_provisional_items_of(old self, settled: id, new_until: none)

  confirmed = redeem(edit @unconfirmed, @index, id) else fail NotProvisional { id }
  proof receipt_finds_every_hit(old self, confirmed)
  confirm_in_lists(edit @rankings, edit @expiries, confirmed)
}

// Numbers an item and offers it to the queries. If it's a correction, they give up the old one too.
fn Matcher.take_in(
  edit self,
  take item: T,
  terms: [(Str, Weight)],
  expires: Moment,
  is_final: Bool,
  replaced: ItemId? = none,
) -> (ItemId, List<Update<T>>) {
  proved require if replaced is some(old_id) { @is_provisional(old_id) }
  claim @now == old @now and @has_queries_of(old self)
  claim @items_added == old @items_added + 1 and Int(result.0) == old @items_added
  claim never panics except [next_number, term_index.add_product]
  claim terminates
  claim are_reported(result.1, old @rankings, @rankings) and are_in_order(result.1)
  claim every shared: Frozen<T> {
    if identical(shared.value, old item) {
      @has_taken_in(shared, terms, expires, old self, replaced)
    }
  }

  claim @has_provisional_items_of(old self, replaced, if is_final { none } else { some(expires) })

  var revision = Revision<T> {}
  if replaced is some(old_id) {
    revision.withdrawn = redeem(edit @unconfirmed, @index, old_id)
  }

  id = ItemId(next_number(edit @items_added))

  // `stet prove --thorough` needs this for the callers' claims about panics.
  prove Int(id) == old @items_added
  if expires > @now {
    if not is_final { @unconfirmed.add(id, Receipt(terms, expires)) }
    scored = Scored { id, expires, scores: @index.scores(terms) }
    revision.arrival = Arrival { scored, item: Frozen.of(item), is_final }
  }

  proof if revision.withdrawn is some(gone) { receipt_finds_every_hit(old self, gone) }
  updates = revise_lists(edit @rankings, edit @expiries, revision)
  proof lists_follow_revision(old self, revision, @rankings, @unconfirmed)

  // These steps spare a long search, which an importer's proof may not get.
  prove revision.withdrawn?.id == replaced
  prove every query: QueryId {
    if revision.arrival is some(arrival) and @has(query) and @matches(query, terms) {
      Score.of(@score(query, terms)) is some(score)
        and identical(arrival.hit_in(query), some(Hit { id, score, expires, item: arrival.item }))
    }
  }

  (id, updates)
}

// Moves the clock forward, and drops the items that expire at or before `now`. Returns one update
// for each list that changed, in order of registration, however many of its hits expired.
pub fn Matcher.advance(edit self, now: Moment) -> List<Update<T>> fails ClockWentBack {
  claim never panics
  claim terminates
  claim fails == (now < old @now)
  claim if fails { identical(self, old self) }
  claim if succeeds {
    @now == now and @items_added == old @items_added and @has_queries_of(old self)
  }

  claim if succeeds {
    are_reported(result, old @rankings, @rankings) and are_in_order(result)
  }

  claim if succeeds {
    every query: QueryId {
      identical(@full_ranking(query), unexpired((old self).full_ranking(query), now))
    }
  }

  claim if succeeds {
    every id: ItemId {
      until = (old self).provisional_until(id)
      @provisional_until(id) == if until is some(time) and time > now { until } else { none }
    }
  }

  // A caller who sleeps until `next_expiry` misses no change, and doesn't wake for nothing.
  claim if succeeds {
    (result.size > 0) == ((old self).next_expiry() is some(due) and due <= now)
  }

  if now < @now { fail ClockWentBack { now: @now, asked: now } }
  @now = now
  @unconfirmed.expire(now)

  var updates = List<Update<T>>()
  while @expiries.next_due(now) is some(query) {
    decreases @rankings.entry_list().count(entry => not entry.value.is_current(now))
    invariant are_reported(updates, old @rankings, @rankings)
    invariant every update in updates {
      @rankings.get(update.query) is some(list) and list.is_current(now)
    }

    invariant every update in updates {
      (old @rankings).get(update.query) is some(list) and list.due() is some(time) and time <= now
    }

    invariant updates.size > 0 or every other, list in @rankings {
      list.deadlines.listed == (old @rankings)[other].deadlines.listed
    }

    // A list is either untouched or finished, so none is reported twice.
    invariant every other, list in @rankings {
      identical(list, (old @rankings)[other]) or list.has_expired((old @rankings)[other], now)
    }

    invariant is_in_step(@expiries, @rankings)

    // Some types of item prove without this, but not those that hold a float.
    invariant every _, list in @rankings {
      every hit in list.full { Int(hit.id) < @items_added }
    }

    proof timetable_has_room(@expiries, @rankings)
    spec earlier = @rankings
    prove earlier.has(query) and not earlier[query].is_current(now)
    edit list = @rankings[query]
    was_due = list.deadlines
    report = list.expire(now)
    @expiries.move(query, from: was_due, to: list.deadlines)
    prove @rankings[query].is_current(now)
    proof one_more_is_reported(updates, query, report, old @rankings, earlier, @rankings)
    if report is some(changed) { updates.push(Update { query, changes: changed }) }
  }

  prove every query, list in @rankings { has_receipts(query, list, @unconfirmed, @index, now) } by {
    expiry_keeps_receipts(old self, query, list, @unconfirmed, now)
  }

  prove if updates.first() is some(update) {
    (old @rankings).get(update.query) is some(list)
      and list.deadlines.listed is some(time)
      and time <= now
      and (old @expiries).listed.has(time, update.query)
  }

  prove if updates.size == 0 and (old @expiries).listed.first() is some((time, query)) {
    @rankings.get(query) is some(list) and list.deadlines.listed == time and time > now
  }

  updates.sort_by(update => update.query)
  updates
}

// Returns a query's list, best first, or none if it isn't registered.
pub fn Matcher.top(self, query: QueryId) -> List<Hit<T>>? {
  claim (result is not none) == @has(query)
  claim never panics
  claim terminates
  claim is_ranked(@full_ranking(query))
  claim if result is some(list) { identical(list, @full_top(query)) }

  // It's the same list that the claims about updates describe.
  claim if result is some(list) { identical(list, @rankings[query].full_top()) }

  list = try @rankings.get(query)
  proof ranking.stale_hits_do_not_matter(list, @now)
  list.top()
}

// Returns how many items a query retains, in its list or waiting below it, or none if it isn't
// registered.
pub fn Matcher.retained(self, query: QueryId) -> Size? {
  claim (result is not none) == @has(query)
  claim never panics
  claim terminates
  claim if result is some(count) {
    count == contenders(@full_ranking(query), @places(query), @provisional_ids()).size
  }

  list = try @rankings.get(query)
  proof ranking.stale_hits_do_not_matter(list, @now)
  proof lists_know_what_is_provisional(self, query)
  list.retained()
}

// Returns the earliest time at which `advance` would change a list, or none if they're all empty.
// An item that's in no list may expire sooner, so also advance to the present before each call that
// adds, withdraws, corrects or confirms an item, or changes a list's places.
pub fn Matcher.next_expiry(self) -> Moment? {
  claim never panics
  claim terminates
  claim every query: QueryId {
    every hit in @full_top(query) { result is some(time) and time <= hit.expires }
  } by {
    listed_hits_are_scheduled(self, query)
  }

  claim if result is some(time) {
    any query: QueryId {
      any hit in @full_top(query) { hit.expires == time }
    }
  }

  // A caller who sleeps until then never spins.
  claim if result is some(time) { time > @now }

  proof lists_are_current(self)
  (try @expiries.listed.first()).0
}

// Returns the count, and adds one to it. This panics only after 2^63 - 1 calls.
pub fn next_number(edit count: Int) -> Int { replace(edit count, count + 1) }

// The claims are written in terms of these definitions.

pub spec fn Matcher.has(self, query: QueryId) -> Bool { @rankings.has(query) }

pub spec fn Matcher.places(self, query: QueryId) -> Size { @rankings.get(query)?.places else 0 }

// Whether the query is registered, and either isn't growing or has outlasted all that it discarded.
pub spec fn Matcher.can_have_places(self, query: QueryId, places: Size) -> Bool {
  list = @rankings.get(query) else return false
  places <= list.places or if list.discarded_until() is some(time) { time <= @now }
}

// Whether the query has just these terms, with these weights.
pub spec fn Matcher.has_terms(self, query: QueryId, terms: [(Str, Weight)]) -> Bool {
  @index.has_terms(query, terms)
}

// Whether an item with these terms shares one with the query.
pub spec fn Matcher.matches(self, query: QueryId, terms: [(Str, Weight)]) -> Bool {
  @index.matches(query, terms)
}

// What an item with these terms scores for the query.
pub spec fn Matcher.score(self, query: QueryId, terms: [(Str, Weight)]) -> Int {
  @index.score(query, terms)
}

// When the item expires, or none if it can't be withdrawn, corrected or confirmed.
pub spec fn Matcher.provisional_until(self, id: ItemId) -> Moment? {
  @unconfirmed.receipts.get(id)?.expires
}

pub spec fn Matcher.is_provisional(self, id: ItemId) -> Bool { @provisional_until(id) is not none }

pub spec fn Matcher.provisional_ids(self) -> SpecSet<ItemId> {
  claim every id: ItemId { result.has(id) == @is_provisional(id) }

  SpecSet.of(SpecMap.of(@unconfirmed.receipts).keys())
}

// Whether the same items are provisional as before, less the one that was settled. With
// `new_until`, so is the next item to be numbered, unless that time has come.
pub spec fn Matcher.has_provisional_items_of(
  self,
  earlier: Matcher<T>,
  settled: ItemId?,
  new_until: Moment?,
) -> Bool {
  every id: ItemId {
    if Int(id) == earlier.items_added and new_until is some(time) and time > @now {
      @provisional_until(id) == time
    } else if settled == id {
      not @is_provisional(id)
    } else {
      @provisional_until(id) == earlier.provisional_until(id)
    }
  }
}

// Every unexpired hit since the query was registered, best first, whether or not it was retained.
// It leaves out those that were withdrawn or replaced.
pub spec fn Matcher.full_ranking(self, query: QueryId) -> [Hit<T>] {
  if @rankings.get(query) is some(list) { unexpired(list.full, @now) } else { [] }
}

// What the query's list should be.
pub spec fn Matcher.full_top(self, query: QueryId) -> [Hit<T>] {
  @full_ranking(query)[..min(@places(query), @full_ranking(query).size)]
}

// Whether an arrival joined the full ranking of each query that shares a term with it, and no
// other, and any item that it replaced has left them all.
pub spec fn Matcher.has_taken_in(
  self,
  item: Frozen<T>,
  terms: [(Str, Weight)],
  expires: Moment,
  earlier: Matcher<T>,
  replaced: ItemId?,
) -> Bool {
  id = ItemId(earlier.items_added)
  every query: QueryId {
    kept = less(earlier.full_ranking(query), replaced)
    if @has(query) and expires > @now and @matches(query, terms) {
      Score.of(@score(query, terms)) is some(score)
        and identical(@full_ranking(query), with_hit(kept, Hit { id, score, expires, item }))
    } else {
      identical(@full_ranking(query), kept)
    }
  }
}

spec fn less<T: Owned>(ranked: [Hit<T>], gone: ItemId?) -> [Hit<T>] {
  if gone is some(id) { without_item(ranked, id) } else { ranked }
}

pub spec fn Matcher.has_queries_of(self, earlier: Matcher<T>) -> Bool {
  identical(@index, earlier.index) and every query: QueryId {
    @has(query) == earlier.has(query) and @places(query) == earlier.places(query)
  }
}

pub spec fn Matcher.differs_only_in(self, query: QueryId, earlier: Matcher<T>) -> Bool {
  @now == earlier.now
    and @items_added == earlier.items_added
    and identical(@unconfirmed, earlier.unconfirmed)
    and @index.differs_only_in(query, earlier.index)
    and every other: QueryId {
      other == query or identical(@rankings.get(other), earlier.rankings.get(other))
    }
}

// Whether each list that changed has one update, which has exactly its changes, and no other list
// has any.
spec fn are_reported<T: Owned>(
  updates: [Update<T>],
  before: Map<QueryId, Ranking<T>>,
  after: Map<QueryId, Ranking<T>>,
) -> Bool {
  (every update in updates {
    before.has(update.query)
      and after.has(update.query)
      and update.changes.describe(before[update.query].full_top(), after[update.query].full_top())
      and not update.changes.are_empty()
  })
    and (every query, list in after {
      (before.has(query) and identical(list.full_top(), before[query].full_top()))
        or any update in updates { update.query == query }
    })
    and (every j in 0..updates.size {
      every i in 0..j { updates[i].query != updates[j].query }
    })
}

// Whether the updates are in the order that their queries were registered.
spec fn are_in_order<T: Owned>(updates: [Update<T>]) -> Bool {
  every j in 0..updates.size {
    every i in 0..j { updates[i].query < updates[j].query }
  }
}

// Whether the timetable has each list's deadlines, and nothing else.
spec fn is_in_step<T: Owned>(expiries: Timetable, rankings: Map<QueryId, Ranking<T>>) -> Bool {
  every query: QueryId {
    expiries.has(query, rankings.get(query)?.deadlines else Deadlines {})
  }
}

// Whether just the list's provisional hits have receipts, until they expire, and scoring a receipt
// again gives its hit's rank.
spec fn has_receipts<T: Owned>(
  query: QueryId,
  list: Ranking<T>,
  items: Unconfirmed,
  index: TermIndex,
  now: Moment,
) -> Bool {
  every hit in list.full {
    if items.receipts.get(hit.id) is some(receipt) {
      list.provisional.has(hit.id)
        and hit.expires == receipt.expires
        and index.matches(query, receipt.given_terms())
        and hit.score == index.score(query, receipt.given_terms())
    } else {
      hit.expires <= now or not list.provisional.has(hit.id)
    }
  }
}
