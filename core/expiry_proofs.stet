// Why hits can be dropped as they expire, with no change to the counts of those that stay.
part of ranking

proof fn skyband_of_unexpired<T: Owned>(
  hits: [Hit<T>],
  now: Moment,
  places: Size,
  provisional: SpecSet<ItemId>,
) {
  claim identical(
    skyband([], unexpired(hits, now), places, provisional),
    skyband([], hits, places, provisional).filter(candidate => candidate.hit.expires > now),
  )

  if hits.size > 0 {
    better = hits[..hits.size - 1]
    hit = hits[hits.size - 1]
    skyband_of_unexpired(better, now, places, provisional)
    if hit.expires > now {
      prove lasting(unexpired(better, now), hit.expires, provisional)
        == lasting(better, hit.expires, provisional)
    }
  }
}

proof fn unexpired_top_stays<T: Owned>(hits: [Hit<T>], now: Moment, places: Size) {
  spec top = hits[..min(places, hits.size)]
  spec alive = unexpired(hits, now)

  require every hit in top { hit.expires > now }

  claim identical(alive[..min(places, alive.size)], top)
}

// There's no need to call `expire` until a deadline comes, since any other hit that has expired by
// then was already discarded.
pub proof fn stale_hits_do_not_matter<T: Owned>(ranking: Ranking<T>, now: Moment) {
  spec alive = unexpired(ranking.full, now)

  require ranking.is_current(now)

  claim is_ranked(alive)
  claim identical(alive[..min(ranking.places, alive.size)], ranking.full_top())
  claim identical(
    contenders(alive, ranking.places, ranking.provisional),
    contenders(ranking.full, ranking.places, ranking.provisional),
  )

  skyband_of_unexpired(ranking.full, now, ranking.places, ranking.provisional)
  filter_all(ranking.candidates.all(), candidate => candidate.hit.expires > now)
  skyband_starts_with_top(ranking.full, ranking.places, ranking.provisional)
  skyband_starts_with_top(alive, ranking.places, ranking.provisional)
  skyband_is_contenders(ranking.full, ranking.full.size, ranking.places, ranking.provisional)
  skyband_is_contenders(alive, alive.size, ranking.places, ranking.provisional)
}

pub proof fn later_expiry_covers_earlier<T: Owned>(hits: [Hit<T>], earlier: Moment, now: Moment) {
  about unexpired(unexpired(hits, earlier), now)

  require earlier <= now

  claim identical(unexpired(unexpired(hits, earlier), now), unexpired(hits, now))
}

proof fn expiry_keeps_sides<T: Owned>(hits: [Hit<T>], hit: Hit<T>, now: Moment) {
  claim identical(
    unexpired(hits.filter(other => is_better(other, hit)), now),
    unexpired(hits, now).filter(other => is_better(other, hit)),
  )
  claim identical(
    unexpired(hits.filter(other => not is_better(other, hit)), now),
    unexpired(hits, now).filter(other => not is_better(other, hit)),
  )

  if hits.size > 0 { expiry_keeps_sides(hits[..hits.size - 1], hit, now) }
}

// A hit's place among the unexpired ones doesn't depend on when the others were dropped.
pub proof fn expiry_keeps_new_hit<T: Owned>(hits: [Hit<T>], hit: Hit<T>, now: Moment) {
  about unexpired(with_hit(hits, hit), now)

  require hit.expires > now

  claim identical(unexpired(with_hit(hits, hit), now), with_hit(unexpired(hits, now), hit))

  expiry_keeps_sides(hits, hit, now)
}

pub proof fn expiry_keeps_withdrawal<T: Owned>(hits: [Hit<T>], id: ItemId, now: Moment) {
  about unexpired(without_item(hits, id), now)

  claim identical(unexpired(without_item(hits, id), now), without_item(unexpired(hits, now), id))

  if hits.size > 0 { expiry_keeps_withdrawal(hits[..hits.size - 1], id, now) }
}
