// Why offering a hit needs only the candidates, and none that were discarded.
part of ranking

proof fn skyband_below_hit<T: Owned>(
  above: [Hit<T>],
  hit: Hit<T>,
  below: [Hit<T>],
  places: Size,
  provisional: SpecSet<ItemId>,
) {
  require not provisional.has(hit.id)
  claim identical(
    skyband(above + [hit], below, places, provisional),
    overtaken(skyband(above, below, places, provisional), hit.expires, places),
  )

  if below.size > 0 {
    skyband_below_hit(above, hit, below[..below.size - 1], places, provisional)
  }
}

// A provisional hit overtakes nothing, and whatever a hopeless hit overtakes was already hopeless.
proof fn skyband_below_harmless<T: Owned>(
  above: [Hit<T>],
  hit: Hit<T>,
  below: [Hit<T>],
  places: Size,
  provisional: SpecSet<ItemId>,
) {
  require provisional.has(hit.id) or lasting(above, hit.expires, provisional) >= places
  claim identical(
    skyband(above + [hit], below, places, provisional),
    skyband(above, below, places, provisional),
  )

  if below.size > 0 {
    skyband_below_harmless(above, hit, below[..below.size - 1], places, provisional)
  }
}

proof fn skyband_keeps_side<T: Owned>(
  above: [Hit<T>],
  hits: [Hit<T>],
  hit: Hit<T>,
  side: Bool,
  places: Size,
  provisional: SpecSet<ItemId>,
) {
  require every other in hits { is_better(other, hit) == side }
  claim every candidate in skyband(above, hits, places, provisional) {
    is_better(candidate.hit, hit) == side
  }

  if hits.size > 0 {
    skyband_keeps_side(above, hits[..hits.size - 1], hit, side, places, provisional)
  }
}

proof fn skyband_with_hit<T: Owned>(
  hits: [Hit<T>],
  hit: Hit<T>,
  places: Size,
  position: Int,
  provisional: SpecSet<ItemId>,
) {
  spec candidates = skyband([], hits, places, provisional)

  require is_ranked(hits), every earlier in hits { earlier.id != hit.id }
  require 0 <= position <= candidates.size
  require position == 0 or is_better(candidates[position - 1].hit, hit)
  require position == candidates.size or not is_better(candidates[position].hit, hit)

  claim is_ranked(with_hit(hits, hit))
  claim identical(
    skyband([], with_hit(hits, hit), places, provisional),
    inserted(candidates, position, hit, not provisional.has(hit.id), places),
  )

  above = hits.filter(other => is_better(other, hit))
  below = hits.filter(other => not is_better(other, hit))
  ranked_splits(hits, hit)
  skyband_of_join(above, below, places, provisional)
  skyband_keeps_side([], above, hit, true, places, provisional)
  skyband_keeps_side(above, below, hit, false, places, provisional)
  prove identical(candidates[..position], skyband([], above, places, provisional))
  discards_are_not_missed(above, hit.expires, places, provisional)
  skyband_of_join(above + [hit], below, places, provisional)
  if provisional.has(hit.id) or lasting(above, hit.expires, provisional) >= places {
    skyband_below_harmless(above, hit, below, places, provisional)
  } else {
    skyband_below_hit(above, hit, below, places, provisional)
  }
}

proof fn inserted_outlive<T: Owned>(
  candidates: [Candidate<T>],
  position: Int,
  hit: Hit<T>,
  is_final: Bool,
  places: Size,
) {
  require 0 <= position <= candidates.size
  claim every now: Moment {
    if outlive(candidates, now) and hit.expires > now {
      outlive(inserted(candidates, position, hit, is_final, places), now)
    }
  }
}
