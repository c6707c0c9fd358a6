// Why withdrawing or confirming a hit needs only the candidates, and none that were discarded.
part of ranking

proof fn skyband_without_item<T: Owned>(
  hits: [Hit<T>],
  id: ItemId,
  places: Size,
  provisional: SpecSet<ItemId>,
) {
  require every hit in hits { hit.id != id or provisional.has(hit.id) }
  claim identical(
    skyband([], without_item(hits, id), places, provisional),
    skyband([], hits, places, provisional).filter(candidate => candidate.hit.id != id),
  )

  if hits.size > 0 {
    better = hits[..hits.size - 1]
    time = hits[hits.size - 1].expires
    skyband_without_item(better, id, places, provisional)
    prove lasting(without_item(better, id), time, provisional) == lasting(better, time, provisional)
  }
}

// Taking an item out leaves no more of the unexpired hits missing from the candidates than before.
proof fn withdrawal_misses_no_more<T: Owned>(
  hits: [Hit<T>],
  id: ItemId,
  now: Moment,
  places: Size,
  provisional: SpecSet<ItemId>,
) {
  spec candidates = skyband([], hits, places, provisional)
  spec others = candidates.filter(candidate => candidate.hit.id != id)

  claim unexpired(without_item(hits, id), now).size - alive_in(others, now)
    <= unexpired(hits, now).size - alive_in(candidates, now)

  if hits.size > 0 {
    withdrawal_misses_no_more(hits[..hits.size - 1], id, now, places, provisional)
  }
}

proof fn without_item_is_still_ranked<T: Owned>(hits: [Hit<T>], id: ItemId) {
  spec rest = without_item(hits, id)

  require is_ranked(hits), are_consistent(hits, hits)

  claim is_ranked(rest), are_consistent(hits, rest), are_consistent(rest, rest)
}

proof fn discarded_hit_may_be_final<T: Owned>(
  hits: [Hit<T>],
  id: ItemId,
  places: Size,
  provisional: SpecSet<ItemId>,
) {
  require every candidate in skyband([], hits, places, provisional) { candidate.hit.id != id }
  claim identical(
    skyband([], hits, places, provisional.without(id)),
    skyband([], hits, places, provisional),
  )

  if hits.size > 0 {
    better = hits[..hits.size - 1]
    time = hits[hits.size - 1].expires
    discarded_hit_may_be_final(better, id, places, provisional)
    discards_are_not_missed(better, time, places, provisional)
    discards_are_not_missed(better, time, places, provisional.without(id))
  }
}

proof fn hit_returns_to_its_place<T: Owned>(hits: [Hit<T>], hit: Hit<T>) {
  require is_ranked(hits), are_consistent(hits, hits), any other in hits { identical(other, hit) }
  claim identical(with_hit(without_item(hits, hit.id), hit), hits)

  better = hits[..hits.size - 1]
  if hits[hits.size - 1].id == hit.id {
    prove identical(without_item(hits, hit.id), better)
  } else {
    hit_returns_to_its_place(better, hit)
  }
}

// Confirming a candidate is the same as withdrawing it, and then offering it again as final.
proof fn skyband_after_confirming<T: Owned>(
  hits: [Hit<T>],
  position: Int,
  places: Size,
  provisional: SpecSet<ItemId>,
) {
  spec candidates = skyband([], hits, places, provisional)

  require is_ranked(hits), are_consistent(hits, hits), 0 <= position < candidates.size
  require provisional.has(candidates[position].hit.id)

  claim identical(
    skyband([], hits, places, provisional.without(candidates[position].hit.id)),
    inserted(
      candidates[..position] + candidates[position + 1..],
      position,
      candidates[position].hit,
      true,
      places,
    ),
  )

  hit = candidates[position].hit
  rest = without_item(hits, hit.id)
  skyband_is_part_of(hits, places, provisional)
  without_item_is_still_ranked(hits, hit.id)
  skyband_without_item(hits, hit.id, places, provisional)
  only_one_has_id(hits, position, places, provisional)
  other_ids_do_not_matter(rest, places, provisional, provisional.without(hit.id))
  prove identical(
    skyband([], rest, places, provisional.without(hit.id)),
    candidates[..position] + candidates[position + 1..],
  )
  skyband_with_hit(rest, hit, places, position, provisional.without(hit.id))
  hit_returns_to_its_place(hits, hit)
}

pub proof fn withdrawal_undoes_arrival<T: Owned>(hits: [Hit<T>], hit: Hit<T>) {
  require is_ranked(hits), every other in hits { other.id != hit.id }
  claim identical(without_item(with_hit(hits, hit), hit.id), hits)

  ranked_splits(hits, hit)
}
