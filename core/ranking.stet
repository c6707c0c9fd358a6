// One query's list, and the hits below it that could still place.
//
// A hit is overtaken by each final hit that outranks it and lives at least as long. Once that has
// happened as many times as the list has places, it can never place, and is discarded. What's left
// is known as the k-skyband.
import ./blocks { Candidate, alive_in, hopeful, lasting_in, overtaken }
import ./candidates { Candidates, are_ranked, first_hits, inserted }
import ./changes { Changes, are_comparable, are_consistent }
import ./hits { Hit, ItemId, Rank, is_better, is_ranked, rank_of }
import ./timetable { Deadlines }

part ranking_proofs, offer_proofs, expiry_proofs, provisional_proofs, places_proofs

pub type Ranking<T: Owned> {
  pub readonly places: Size,

  // These are in order of rank, so the first of them are the list.
  candidates: Candidates<T>,

  // Every arrival asks for these, so they're kept.
  pub readonly deadlines: Deadlines = Deadlines {},

  // The full ranking of every unexpired hit that was offered and not withdrawn, which only the
  // claims keep.
  pub readonly full: ProofOnly<List<Hit<T>>>,

  // Which of those aren't final.
  pub readonly provisional: ProofOnly<SpecSet<ItemId>> = proof_only(SpecSet<ItemId>()),
}
  claim is_ranked(@full)
  claim are_consistent(@full, @full)
  claim identical(@candidates.all(), skyband([], @full, @places, @provisional))
  claim @deadlines.listed == @due()
  claim every now: Moment { @deadlines.are_after(now) == outlive(@candidates.all(), now) }
  // Once the discards are gone, no hit is missing.
  claim every now: Moment {
    if @candidates.discards.are_gone_by(now) {
      alive_in(@candidates.all(), now) >= unexpired(@full, now).size
    }
  }

pub fn Ranking.new(places: Size) -> Ranking<T> {
  claim result.places == places and result.full.size == 0
  claim result.deadlines == Deadlines {} and result.discarded_until() is none

  Ranking { places, candidates: Candidates.new(), full: proof_only([]) }
}

// Returns the list, best first.
pub fn Ranking.top(self) -> List<Hit<T>> {
  claim identical(result, @full_top())

  proof skyband_starts_with_top(@full, @places, @provisional)
  @candidates.best(@places)
}

// Returns how many hits are retained, including those in the list.
pub fn Ranking.retained(self) -> Size {
  claim result == contenders(@full, @places, @provisional).size

  proof retains_just_the_contenders(self)
  @candidates.size()
}

// Returns when the last of the discarded hits expires, or none if there haven't been any.
pub fn Ranking.discarded_until(self) -> Moment? { @candidates.discards.last_expiry }

// Takes in a new hit, and discards those that can no longer place. Returns none if the list stays
// as it was.
internal fn Ranking.offer(edit self, take hit: Hit<T>, is_final: Bool) -> Changes<T>? {
  proved require every earlier in @full { earlier.id < hit.id }
  claim @has_gained(old self, old hit, is_final)
  claim every other in @full { other.id <= (old hit).id }
  claim every now: Moment {
    if (old self).is_current(now) and (old hit).expires > now { @is_current(now) }
  }

  claim is_report_of(result, (old self).full_top(), @full_top())

  position = @candidates.position_of(hit)
  before = if position < @places { some(@top()) } else { none }

  @provisional = proof_only(marked(@provisional, hit.id, is_final))
  proof other_ids_do_not_matter(@full, @places, old @provisional, @provisional)
  proof inserted_outlive(@candidates.all(), position, hit, is_final, @places)
  proof skyband_with_hit(@full, hit, @places, position, @provisional)
  proof skyband_starts_with_top(@full, @places, @provisional)
  @full = proof_only(with_hit(@full, hit))
  @candidates.insert(position, hit, is_final, @places)
  proof skyband_starts_with_top(@full, @places, @provisional)

  finish_change(edit @deadlines, @candidates, @places, before)
}

// Takes back a provisional hit, if it was offered. It overtook nothing, so nothing that was
// discarded is needed again. Returns none if the list stays as it was.
internal fn Ranking.withdraw(edit self, rank: Rank) -> Changes<T>? {
  proved require @can_settle(rank)
  claim @has_lost(old self, rank.id) and @is_as_current_as(old self)
  claim is_report_of(result, (old self).full_top(), @full_top())
  claim (result is not none) == any hit in (old self).full_top() { hit.id == rank.id }

  found = @find(rank)
  proof skyband_starts_with_top(@full, @places, @provisional)
  proof skyband_without_item(@full, rank.id, @places, @provisional)
  proof without_item_is_still_ranked(@full, rank.id)
  proof if found is some(at) { only_one_has_id(@full, at, @places, @provisional) }
  @full = proof_only(without_item(@full, rank.id))
  proof skyband_starts_with_top(@full, @places, @provisional)

  position = try found
  before = if position < @places { some(@candidates.best(@places)) } else { none }
  _ = @candidates.remove(position)

  // The candidates are now what they would be if the hit had never been offered.
  prove identical(@candidates.all(), skyband([], @full, @places, @provisional))
  prove if position >= @places {
    identical(first_hits(@candidates.all(), @places), (old self).full_top())
  }

  // Without this the search is long, and fails in some importers with claims.
  prove every now: Moment {
    if @candidates.discards.are_gone_by(now) {
      alive_in(@candidates.all(), now) >= unexpired(@full, now).size
    }
  } by {
    withdrawal_misses_no_more(old @full, rank.id, now, @places, @provisional)
  }

  finish_change(edit @deadlines, @candidates, @places, before)
}

// Withdraws one hit and offers another, and returns the net change.
internal fn Ranking.exchange(
  edit self,
  rank: Rank,
  take hit: Hit<T>,
  is_final: Bool,
) -> Changes<T>? {
  proved require @can_settle(rank), every earlier in @full { earlier.id < hit.id }
  claim @places == old @places
  claim identical(@full, with_hit(without_item(old @full, rank.id), old hit))
  claim identical(@provisional, marked(old @provisional, (old hit).id, is_final))
  claim every now: Moment {
    if (old self).is_current(now) and (old hit).expires > now { @is_current(now) }
  }

  claim is_report_of(result, (old self).full_top(), @full_top())

  is_listed = @find(rank) is some(position) and position < @places
  before = if is_listed { some(@top()) } else { none }
  _ = @withdraw(rank)
  report = @offer(hit, is_final)
  old_list = before else return report
  prove every other in @full { other.id != rank.id }
  prove are_consistent(old @full, @full)
  Changes.between(old_list, @top())
}

// Makes a provisional hit final, if it was offered, and discards those that can no longer place. If
// it has been discarded itself, so has every hit that it would overtake.
internal fn Ranking.confirm(edit self, rank: Rank) {
  proved require @can_settle(rank)
  claim @has_confirmed(old self, rank.id)

  found = @find(rank)
  proof if found is some(at) {
    skyband_after_confirming(@full, at, @places, @provisional)
  } else {
    discarded_hit_may_be_final(@full, rank.id, @places, @provisional)
  }

  @provisional = proof_only(@provisional.without(rank.id))
  proof skyband_starts_with_top(@full, @places, @provisional)

  position = found else return
  hit = @candidates.remove(position)
  proof inserted_outlive(@candidates.all(), position, hit, true, @places)
  @candidates.insert(position, hit, is_final: true, places: @places)

  // The candidates are now what they would be if the hit had been final all along.
  prove identical(@candidates.all(), skyband([], @full, @places, @provisional))
  _ = finish_change(edit @deadlines, @candidates, @places, before: none)
}

// Returns the position of a provisional hit, or none if it was discarded or never offered.
fn Ranking.find(self, rank: Rank) -> Size? {
  proved require @can_settle(rank)
  claim if result is some(position) {
    position < @candidates.all().size and @candidates.all()[position].hit.id == rank.id
  } else {
    every candidate in @candidates.all() { candidate.hit.id != rank.id }
  }

  claim (result is some(position) and position < @places)
    == any hit in @full_top() { hit.id == rank.id }

  proof skyband_is_part_of(@full, @places, @provisional)
  proof skyband_starts_with_top(@full, @places, @provisional)
  @candidates.find(rank)
}

// Drops the hits that have expired. No count changes, since a hit never expires before one that it
// has overtaken. Returns none if the list stays as it was.
pub fn Ranking.expire(edit self, now: Moment) -> Changes<T>? {
  claim @has_expired(old self, now)
  claim every hit in @full {
    any earlier in old @full { earlier.id == hit.id }
  }

  claim is_report_of(result, (old self).full_top(), @full_top())
  claim (result is not none) == ((old self).due() is some(time) and time <= now)

  before = if @deadlines.listed is some(time) and time <= now { some(@top()) } else { none }
  proof skyband_of_unexpired(@full, now, @places, @provisional)
  proof if before is none { unexpired_top_stays(@full, now, @places) }
  @full = proof_only(unexpired(@full, now))
  @candidates.expire(now)
  proof skyband_starts_with_top(@full, @places, @provisional)
  finish_change(edit @deadlines, @candidates, @places, before)
}

// Changes the number of places, and discards the hits that can then no longer place. It mustn't go
// up until those that were discarded have expired. Returns none if the list stays as it was.
internal fn Ranking.set_places(edit self, places: Size, now: ProofOnly<Moment>) -> Changes<T>? {
  proved require @is_current(now)
  proved require places <= @places or if @discarded_until() is some(time) { time <= now }
  claim @places == places and identical(@provisional, old @provisional) and @is_current(now)
  claim identical(@full, unexpired(old @full, now))
  claim is_report_of(result, (old self).full_top(), @full_top())

  proof stale_hits_do_not_matter(self, now)
  proof skyband_of_unexpired(@full, now, @places, @provisional)
  proof filter_all(@candidates.all(), candidate => candidate.hit.expires > now)
  @full = proof_only(unexpired(@full, now))
  proof skyband_starts_with_top(@full, @places, @provisional)
  proof skyband_starts_with_top(@full, places, @provisional)
  proof if places < @places {
    skyband_of_fewer_places(@full, @places, places, @provisional)
  } else if places > @places {
    skyband_of_more_places(@full, @places, places, @provisional)
  }

  if places == @places { return none }
  before = if @candidates.size() > min(places, @places) {
    some(@candidates.best(@places))
  } else {
    none
  }

  if places < @places { @candidates.discard_hopeless(places) }
  @places = places

  // This spares a long search, which could fail in an importer with claims.
  prove if before is some(old_list) {
    are_comparable(old_list, first_hits(@candidates.all(), places))
  } by {
    tops_are_comparable(@full, old @places, places)
  }

  finish_change(edit @deadlines, @candidates, @places, before)
}

// Brings the deadlines up to date with the candidates, and returns how the list has changed.
// `before` is the old list, or none if the change was all below it.
fn finish_change<T: Owned>(
  edit deadlines: Deadlines,
  candidates: Candidates<T>,
  places: Size,
  before: List<Hit<T>>?,
) -> Changes<T>? {
  spec new_list = first_hits(candidates.all(), places)

  proved require if before is some(old_list) {
    are_comparable(old_list, new_list) and not identical(old_list, new_list)
  } else {
    deadlines.listed == earliest_expiry(new_list)
  }

  claim deadlines.listed == earliest_expiry(new_list)
  claim every now: Moment { deadlines.are_after(now) == outlive(candidates.all(), now) }
  claim (result is none) == (before is none)
  claim if before is some(old_list) { is_report_of(result, old_list, new_list) }

  var changed: Changes<T>? = none
  if before is some(old_list) {
    after = candidates.best(places)
    deadlines.listed = first_to_expire(after)
    changed = Changes.between(old_list, after)
  }

  first = candidates.first_expiry()
  deadlines.waiting = if first == deadlines.listed { none } else { first }
  changed
}

fn first_to_expire<T: Owned>(hits: [Hit<T>]) -> Moment? {
  claim result == earliest_expiry(hits)

  hits.min_by(hit => hit.expires)?.expires
}

// The claims are written in terms of these definitions.

// What the list should be.
pub spec fn Ranking.full_top(self) -> [Hit<T>] { @full[..min(@places, @full.size)] }

// The candidates among `hits`, which come just below `above` in a full ranking. Each hit counts the
// final ones above it that last as long, and is a candidate if those are fewer than `places`.
spec fn skyband<T: Owned>(
  above: [Hit<T>],
  hits: [Hit<T>],
  places: Size,
  provisional: SpecSet<ItemId>,
) -> [Candidate<T>] {
  claim every candidate in result { candidate.times_overtaken < places }

  if hits.size == 0 { return [] }
  better = hits[..hits.size - 1]
  hit = hits[hits.size - 1]
  times_overtaken =
    lasting(above, hit.expires, provisional) + lasting(better, hit.expires, provisional)
  if times_overtaken >= places { return skyband(above, better, places, provisional) }
  skyband(above, better, places, provisional)
    + [Candidate { hit, is_final: not provisional.has(hit.id), times_overtaken }]
}

// Counts the final hits that live at least until `time`.
spec fn lasting<T: Owned>(hits: [Hit<T>], time: Moment, provisional: SpecSet<ItemId>) -> Int {
  hits.count(hit => not provisional.has(hit.id) and hit.expires >= time)
}

// The hits that would be in the list in the last moment of their lives, if no more came and the
// other provisional ones were withdrawn. Any other has enough better final ones above it for as
// long as it lives, and later calls only add to those.
pub spec fn contenders<T: Owned>(
  hits: [Hit<T>],
  places: Size,
  provisional: SpecSet<ItemId>,
) -> [Hit<T>] {
  hits.filter(hit => overtakers(hits, hit, provisional) < places)
}

pub spec fn overtakers<T: Owned>(hits: [Hit<T>], hit: Hit<T>, provisional: SpecSet<ItemId>) -> Int {
  hits.count(
    other => not provisional.has(other.id)
      and is_better(other, hit)
      and other.expires >= hit.expires
  )
}

pub spec fn with_hit<T: Owned>(hits: [Hit<T>], hit: Hit<T>) -> [Hit<T>] {
  hits.filter(other => is_better(other, hit))
    + [hit]
    + hits.filter(other => not is_better(other, hit))
}

pub spec fn without_item<T: Owned>(hits: [Hit<T>], id: ItemId) -> [Hit<T>] {
  hits.filter(hit => hit.id != id)
}

pub spec fn unexpired<T: Owned>(hits: [Hit<T>], now: Moment) -> [Hit<T>] {
  hits.filter(hit => hit.expires > now)
}

pub spec fn marked(provisional: SpecSet<ItemId>, id: ItemId, is_final: Bool) -> SpecSet<ItemId> {
  if is_final { provisional.without(id) } else { provisional.with_key(id) }
}

// When the first hit in the list expires.
pub spec fn Ranking.due(self) -> Moment? { earliest_expiry(@full_top()) }

spec fn earliest_expiry<T: Owned>(hits: [Hit<T>]) -> Moment? {
  claim (result is none) == (hits.size == 0)
  claim if result is some(time) {
    any hit in hits { hit.expires == time }
  }

  claim if result is some(time) {
    every hit in hits { hit.expires >= time }
  }

  last = try hits.last()
  earlier = earliest_expiry(hits[..hits.size - 1]) else return last.expires
  if earlier < last.expires { earlier } else { last.expires }
}

pub spec fn Ranking.is_current(self, now: Moment) -> Bool { @deadlines.are_after(now) }

pub spec fn Ranking.is_as_current_as(self, earlier: Ranking<T>) -> Bool {
  every now: Moment {
    if earlier.is_current(now) { @is_current(now) }
  }
}

spec fn outlive<T: Owned>(candidates: [Candidate<T>], now: Moment) -> Bool {
  every candidate in candidates { candidate.hit.expires > now }
}

// Whether the item's hit, if there is one, is provisional and has this rank.
pub spec fn Ranking.can_settle(self, rank: Rank) -> Bool {
  every hit in @full {
    if hit.id == rank.id { rank_of(hit) == rank and @provisional.has(hit.id) }
  }
}

pub spec fn Ranking.has_gained(self, earlier: Ranking<T>, hit: Hit<T>, is_final: Bool) -> Bool {
  @places == earlier.places
    and identical(@full, with_hit(earlier.full, hit))
    and identical(@provisional, marked(earlier.provisional, hit.id, is_final))
}

pub spec fn Ranking.has_lost(self, earlier: Ranking<T>, id: ItemId) -> Bool {
  @places == earlier.places
    and identical(@full, without_item(earlier.full, id))
    and identical(@provisional, earlier.provisional)
}

pub spec fn Ranking.has_confirmed(self, earlier: Ranking<T>, id: ItemId) -> Bool {
  @places == earlier.places
    and identical(@full, earlier.full)
    and @is_as_current_as(earlier)
    and every hit in @full {
      @provisional.has(hit.id) == (earlier.provisional.has(hit.id) and hit.id != id)
    }
}

pub spec fn Ranking.has_expired(self, earlier: Ranking<T>, now: Moment) -> Bool {
  @places == earlier.places
    and identical(@full, unexpired(earlier.full, now))
    and identical(@provisional, earlier.provisional)
    and @is_current(now)
}

// Whether these are exactly the changes from one list to the other, or none if there aren't any.
pub spec fn is_report_of<T: Owned>(report: Changes<T>?, before: [Hit<T>], after: [Hit<T>]) -> Bool {
  changed = report else return identical(after, before)
  changed.describe(before, after) and not changed.are_empty()
}
