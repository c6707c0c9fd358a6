// Why changing the number of places needs only the candidates.
part of ranking

proof fn skyband_of_fewer_places<T: Owned>(
  hits: [Hit<T>],
  places: Size,
  fewer: Size,
  provisional: SpecSet<ItemId>,
) {
  require fewer <= places
  claim identical(
    skyband([], hits, fewer, provisional),
    hopeful(skyband([], hits, places, provisional), fewer),
  )

  if hits.size > 0 {
    skyband_of_fewer_places(hits[..hits.size - 1], places, fewer, provisional)
  }
}

// If no hit was discarded, more places add no candidate.
proof fn skyband_of_more_places<T: Owned>(
  hits: [Hit<T>],
  places: Size,
  more: Size,
  provisional: SpecSet<ItemId>,
) {
  spec candidates = skyband([], hits, places, provisional)

  require more >= places

  claim candidates.size <= hits.size
  claim if candidates.size == hits.size {
    identical(skyband([], hits, more, provisional), candidates)
  }

  if hits.size > 0 {
    skyband_of_more_places(hits[..hits.size - 1], places, more, provisional)
  }
}
