// Why a Ranking's candidates always agree with the full ranking that it doesn't keep.
part of ranking

// Counts the final hits that live at least until `time`.
spec fn lasting<T: Owned>(hits: [Hit<T>], time: Moment, provisional: SpecSet<ItemId>) -> Int {
  hits.count(hit => not provisional.has(hit.id) and hit.expires >= time)
}

// The candidates among `hits`, which come just below `above` in a full ranking.
spec fn skyband<T: Owned>(
  above: [Hit<T>],
  hits: [Hit<T>],
  places: Size,
  provisional: SpecSet<ItemId>,
) -> [Candidate<T>] {
  claim every candidate in result { candidate.times_overtaken < places }

  if hits.size == 0 { return [] }
  better = hits[..hits.size - 1]
  hit = hits[hits.size - 1]
  times_overtaken =
    lasting(above, hit.expires, provisional) + lasting(better, hit.expires, provisional)
  if times_overtaken >= places { return skyband(above, better, places, provisional) }
  skyband(above, better, places, provisional)
    + [Candidate { hit, is_final: not provisional.has(hit.id), times_overtaken }]
}

proof fn skyband_starts_with_top<T: Owned>(
  hits: [Hit<T>],
  places: Size,
  provisional: SpecSet<ItemId>,
) {
  claim min(places, skyband([], hits, places, provisional).size) == min(places, hits.size)
  claim every i in 0..min(places, hits.size) {
    identical(skyband([], hits, places, provisional)[i].hit, hits[i])
  }

  claim identical(
    first_hits(skyband([], hits, places, provisional), places),
    hits[..min(places, hits.size)],
  )

  if hits.size > 0 {
    skyband_starts_with_top(hits[..hits.size - 1], places, provisional)
  }
}

proof fn skyband_of_unexpired<T: Owned>(
  hits: [Hit<T>],
  now: Moment,
  places: Size,
  provisional: SpecSet<ItemId>,
) {
  claim identical(
    skyband([], unexpired(hits, now), places, provisional),
    skyband([], hits, places, provisional).filter(candidate => candidate.hit.expires > now),
  )

  if hits.size > 0 {
    better = hits[..hits.size - 1]
    hit = hits[hits.size - 1]
    skyband_of_unexpired(better, now, places, provisional)
    if hit.expires > now {
      prove lasting(unexpired(better, now), hit.expires, provisional)
        == lasting(better, hit.expires, provisional)
    }
  }
}

proof fn skyband_of_join<T: Owned>(
  above: [Hit<T>],
  below: [Hit<T>],
  places: Size,
  provisional: SpecSet<ItemId>,
) {
  claim identical(
    skyband([], above + below, places, provisional),
    skyband([], above, places, provisional) + skyband(above, below, places, provisional),
  )

  if below.size > 0 {
    skyband_of_join(above, below[..below.size - 1], places, provisional)
  }
}

// Counting among the candidates is as good as counting among all the hits, up to `places`, since
// each hit that was discarded had that many others above it that last as long.
proof fn discards_are_not_missed<T: Owned>(
  hits: [Hit<T>],
  time: Moment,
  places: Size,
  provisional: SpecSet<ItemId>,
) {
  claim min(places, lasting_in(skyband([], hits, places, provisional), time))
    == min(places, lasting(hits, time, provisional))

  if hits.size > 0 {
    better = hits[..hits.size - 1]
    discards_are_not_missed(better, time, places, provisional)
  }
}

proof fn skyband_below_hit<T: Owned>(
  above: [Hit<T>],
  hit: Hit<T>,
  below: [Hit<T>],
  places: Size,
  provisional: SpecSet<ItemId>,
) {
  require not provisional.has(hit.id)
  claim identical(
    skyband(above + [hit], below, places, provisional),
    overtaken(skyband(above, below, places, provisional), hit.expires, places),
  )

  if below.size > 0 {
    skyband_below_hit(above, hit, below[..below.size - 1], places, provisional)
  }
}

// A provisional hit overtakes nothing, and whatever a hopeless hit overtakes was already hopeless.
proof fn skyband_below_harmless<T: Owned>(
  above: [Hit<T>],
  hit: Hit<T>,
  below: [Hit<T>],
  places: Size,
  provisional: SpecSet<ItemId>,
) {
  require provisional.has(hit.id) or lasting(above, hit.expires, provisional) >= places
  claim identical(
    skyband(above + [hit], below, places, provisional),
    skyband(above, below, places, provisional),
  )

  if below.size > 0 {
    skyband_below_harmless(above, hit, below[..below.size - 1], places, provisional)
  }
}

proof fn skyband_keeps_side<T: Owned>(
  above: [Hit<T>],
  hits: [Hit<T>],
  hit: Hit<T>,
  side: Bool,
  places: Size,
  provisional: SpecSet<ItemId>,
) {
  require every other in hits { is_better(other, hit) == side }
  claim every candidate in skyband(above, hits, places, provisional) {
    is_better(candidate.hit, hit) == side
  }

  if hits.size > 0 {
    skyband_keeps_side(above, hits[..hits.size - 1], hit, side, places, provisional)
  }
}

proof fn ranked_splits<T: Owned>(hits: [Hit<T>], hit: Hit<T>) {
  require is_ranked(hits)
  claim identical(
    hits,
    hits.filter(other => is_better(other, hit)) + hits.filter(other => not is_better(other, hit)),
  )

  if hits.size > 0 {
    better = hits[..hits.size - 1]
    ranked_splits(better, hit)
  }
}

proof fn skyband_with_hit<T: Owned>(
  hits: [Hit<T>],
  hit: Hit<T>,
  places: Size,
  position: Int,
  provisional: SpecSet<ItemId>,
) {
  spec candidates = skyband([], hits, places, provisional)

  require is_ranked(hits), every earlier in hits { earlier.id != hit.id }
  require 0 <= position <= candidates.size
  require position == 0 or is_better(candidates[position - 1].hit, hit)
  require position == candidates.size or not is_better(candidates[position].hit, hit)

  claim is_ranked(with_hit(hits, hit))
  claim identical(
    skyband([], with_hit(hits, hit), places, provisional),
    inserted(candidates, position, hit, not provisional.has(hit.id), places),
  )

  above = hits.filter(other => is_better(other, hit))
  below = hits.filter(other => not is_better(other, hit))
  ranked_splits(hits, hit)
  skyband_of_join(above, below, places, provisional)
  skyband_keeps_side([], above, hit, true, places, provisional)
  skyband_keeps_side(above, below, hit, false, places, provisional)
  prove identical(candidates[..position], skyband([], above, places, provisional))
  discards_are_not_missed(above, hit.expires, places, provisional)
  skyband_of_join(above + [hit], below, places, provisional)
  if provisional.has(hit.id) or lasting(above, hit.expires, provisional) >= places {
    skyband_below_harmless(above, hit, below, places, provisional)
  } else {
    skyband_below_hit(above, hit, below, places, provisional)
  }
}

proof fn overtakers_come_first<T: Owned>(
  hits: [Hit<T>],
  position: Int,
  provisional: SpecSet<ItemId>,
) {
  require is_ranked(hits), 0 <= position < hits.size
  claim overtakers(hits, hits[position], provisional)
    == lasting(hits[..position], hits[position].expires, provisional)
}

proof fn skyband_is_contenders<T: Owned>(
  hits: [Hit<T>],
  count: Int,
  places: Size,
  provisional: SpecSet<ItemId>,
) {
  require is_ranked(hits), 0 <= count <= hits.size
  claim identical(
    skyband([], hits[..count], places, provisional).map(candidate => candidate.hit),
    hits[..count].filter(hit => overtakers(hits, hit, provisional) < places),
  )

  if count > 0 {
    skyband_is_contenders(hits, count - 1, places, provisional)
    overtakers_come_first(hits, count - 1, provisional)
  }
}

proof fn inserted_outlive<T: Owned>(
  candidates: [Candidate<T>],
  position: Int,
  hit: Hit<T>,
  is_final: Bool,
  places: Size,
) {
  require 0 <= position <= candidates.size
  claim every now: Moment {
    if outlive(candidates, now) and hit.expires > now {
      outlive(inserted(candidates, position, hit, is_final, places), now)
    }
  }
}

proof fn unexpired_top_stays<T: Owned>(hits: [Hit<T>], now: Moment, places: Size) {
  spec top = hits[..min(places, hits.size)]
  spec alive = unexpired(hits, now)

  require every hit in top { hit.expires > now }

  claim identical(alive[..min(places, alive.size)], top)
}

proof fn expiry_keeps_sides<T: Owned>(hits: [Hit<T>], hit: Hit<T>, now: Moment) {
  claim identical(
    unexpired(hits.filter(other => is_better(other, hit)), now),
    unexpired(hits, now).filter(other => is_better(other, hit)),
  )
  claim identical(
    unexpired(hits.filter(other => not is_better(other, hit)), now),
    unexpired(hits, now).filter(other => not is_better(other, hit)),
  )

  if hits.size > 0 { expiry_keeps_sides(hits[..hits.size - 1], hit, now) }
}

// There's no need to call `expire` until a deadline comes, since any other hit that has expired by
// then was already discarded.
pub proof fn stale_hits_do_not_matter<T: Owned>(ranking: Ranking<T>, now: Moment) {
  spec alive = unexpired(ranking.full, now)

  require ranking.is_current(now)

  claim is_ranked(alive)
  claim identical(alive[..min(ranking.places, alive.size)], ranking.full_top())
  claim identical(
    contenders(alive, ranking.places, ranking.provisional),
    contenders(ranking.full, ranking.places, ranking.provisional),
  )

  skyband_of_unexpired(ranking.full, now, ranking.places, ranking.provisional)
  filter_all(ranking.candidates.all(), candidate => candidate.hit.expires > now)
  skyband_starts_with_top(ranking.full, ranking.places, ranking.provisional)
  skyband_starts_with_top(alive, ranking.places, ranking.provisional)
  skyband_is_contenders(ranking.full, ranking.full.size, ranking.places, ranking.provisional)
  skyband_is_contenders(alive, alive.size, ranking.places, ranking.provisional)
}

// A hit's place among the unexpired ones doesn't depend on when the others were dropped.
pub proof fn expiry_keeps_new_hit<T: Owned>(hits: [Hit<T>], hit: Hit<T>, now: Moment) {
  about unexpired(with_hit(hits, hit), now)

  require hit.expires > now

  claim identical(unexpired(with_hit(hits, hit), now), with_hit(unexpired(hits, now), hit))

  expiry_keeps_sides(hits, hit, now)
}

pub proof fn later_expiry_covers_earlier<T: Owned>(hits: [Hit<T>], earlier: Moment, now: Moment) {
  about unexpired(unexpired(hits, earlier), now)

  require earlier <= now

  claim identical(unexpired(unexpired(hits, earlier), now), unexpired(hits, now))
}
