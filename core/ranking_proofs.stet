// Facts about a full ranking and its skyband that don't belong to any one kind of change. Each kind
// has its own file of lemmas, which builds on these.
part of ranking

proof fn ranked_splits<T: Owned>(hits: [Hit<T>], hit: Hit<T>) {
  require is_ranked(hits)
  claim identical(
    hits,
    hits.filter(other => is_better(other, hit)) + hits.filter(other => not is_better(other, hit)),
  )

  if hits.size > 0 {
    better = hits[..hits.size - 1]
    ranked_splits(better, hit)
  }
}

proof fn tops_are_comparable<T: Owned>(hits: [Hit<T>], places: Size, other: Size) {
  require is_ranked(hits), are_consistent(hits, hits)
  claim are_comparable(hits[..min(places, hits.size)], hits[..min(other, hits.size)])
}

proof fn skyband_is_part_of<T: Owned>(hits: [Hit<T>], places: Size, provisional: SpecSet<ItemId>) {
  spec candidates = skyband([], hits, places, provisional)

  require is_ranked(hits)

  claim every candidate in candidates {
    any hit in hits { identical(hit, candidate.hit) }
  }

  claim are_ranked(candidates)

  if hits.size > 0 {
    skyband_is_part_of(hits[..hits.size - 1], places, provisional)
  }
}

proof fn skyband_starts_with_top<T: Owned>(
  hits: [Hit<T>],
  places: Size,
  provisional: SpecSet<ItemId>,
) {
  claim min(places, skyband([], hits, places, provisional).size) == min(places, hits.size)
  claim every i in 0..min(places, hits.size) {
    identical(skyband([], hits, places, provisional)[i].hit, hits[i])
  }

  claim identical(
    first_hits(skyband([], hits, places, provisional), places),
    hits[..min(places, hits.size)],
  )

  if hits.size > 0 {
    skyband_starts_with_top(hits[..hits.size - 1], places, provisional)
  }
}

proof fn skyband_of_join<T: Owned>(
  above: [Hit<T>],
  below: [Hit<T>],
  places: Size,
  provisional: SpecSet<ItemId>,
) {
  claim identical(
    skyband([], above + below, places, provisional),
    skyband([], above, places, provisional) + skyband(above, below, places, provisional),
  )

  if below.size > 0 {
    skyband_of_join(above, below[..below.size - 1], places, provisional)
  }
}

proof fn only_one_has_id<T: Owned>(
  hits: [Hit<T>],
  position: Int,
  places: Size,
  provisional: SpecSet<ItemId>,
) {
  spec candidates = skyband([], hits, places, provisional)

  require is_ranked(hits), are_consistent(hits, hits), 0 <= position < candidates.size

  claim every id: ItemId {
    if id == candidates[position].hit.id {
      identical(
        candidates.filter(candidate => candidate.hit.id != id),
        candidates[..position] + candidates[position + 1..],
      )
    }
  }

  skyband_is_part_of(hits, places, provisional)
}

proof fn other_ids_do_not_matter<T: Owned>(
  hits: [Hit<T>],
  places: Size,
  one: SpecSet<ItemId>,
  other: SpecSet<ItemId>,
) {
  require every hit in hits { one.has(hit.id) == other.has(hit.id) }
  claim identical(skyband([], hits, places, one), skyband([], hits, places, other))

  if hits.size > 0 {
    better = hits[..hits.size - 1]
    other_ids_do_not_matter(better, places, one, other)
  }
}

// Counting among the candidates is as good as counting among all the hits, up to `places`, since
// each hit that was discarded had that many others above it that last as long.
proof fn discards_are_not_missed<T: Owned>(
  hits: [Hit<T>],
  time: Moment,
  places: Size,
  provisional: SpecSet<ItemId>,
) {
  claim min(places, lasting_in(skyband([], hits, places, provisional), time))
    == min(places, lasting(hits, time, provisional))

  if hits.size > 0 {
    better = hits[..hits.size - 1]
    discards_are_not_missed(better, time, places, provisional)
  }
}

proof fn overtakers_come_first<T: Owned>(
  hits: [Hit<T>],
  position: Int,
  provisional: SpecSet<ItemId>,
) {
  require is_ranked(hits), 0 <= position < hits.size
  claim overtakers(hits, hits[position], provisional)
    == lasting(hits[..position], hits[position].expires, provisional)
}

proof fn skyband_is_contenders<T: Owned>(
  hits: [Hit<T>],
  count: Int,
  places: Size,
  provisional: SpecSet<ItemId>,
) {
  require is_ranked(hits), 0 <= count <= hits.size
  claim identical(
    skyband([], hits[..count], places, provisional).map(candidate => candidate.hit),
    hits[..count].filter(hit => overtakers(hits, hit, provisional) < places),
  )

  if count > 0 {
    skyband_is_contenders(hits, count - 1, places, provisional)
    overtakers_come_first(hits, count - 1, provisional)
  }
}

pub proof fn contenders_ignore_other_ids<T: Owned>(
  hits: [Hit<T>],
  places: Size,
  one: SpecSet<ItemId>,
  other: SpecSet<ItemId>,
) {
  require is_ranked(hits), every hit in hits { one.has(hit.id) == other.has(hit.id) }
  claim identical(contenders(hits, places, one), contenders(hits, places, other))

  other_ids_do_not_matter(hits, places, one, other)
  skyband_is_contenders(hits, hits.size, places, one)
  skyband_is_contenders(hits, hits.size, places, other)
}

// A Ranking retains the hits that could place, and no others.
pub proof fn retains_just_the_contenders<T: Owned>(ranking: Ranking<T>) {
  claim identical(
    ranking.candidates.all().map(each => each.hit),
    contenders(ranking.full, ranking.places, ranking.provisional),
  )

  skyband_is_contenders(ranking.full, ranking.full.size, ranking.places, ranking.provisional)
}
