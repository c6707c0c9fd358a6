// Why the order in which items arrive decides nothing but a tie of both score and expiry. That
// order only shows in their ids, so these definitions compare hits without them.
import ./hits { Hit, ItemId, is_ranked }
import ./ranking { contenders, overtakers }

pub spec fn is_alike<T: Owned>(a: Hit<T>, b: Hit<T>) -> Bool {
  a.score == b.score and a.expires == b.expires and identical(a.item, b.item)
}

pub spec fn are_alike<T: Owned>(a: [Hit<T>], b: [Hit<T>]) -> Bool {
  a.size == b.size and every i in 0..a.size { is_alike(a[i], b[i]) }
}

pub spec fn are_provisional_alike<T: Owned>(
  a: [Hit<T>],
  b: [Hit<T>],
  a_provisional: SpecSet<ItemId>,
  b_provisional: SpecSet<ItemId>,
) -> Bool {
  every i in 0..min(a.size, b.size) { a_provisional.has(a[i].id) == b_provisional.has(b[i].id) }
}

pub spec fn has_all_of<T: Owned>(hits: [Hit<T>], others: [Hit<T>]) -> Bool {
  every other in others {
    any hit in hits { is_alike(hit, other) }
  }
}

// Whether no two hits tie on both score and expiry.
pub spec fn has_no_full_ties<T: Owned>(hits: [Hit<T>]) -> Bool {
  every j in 0..hits.size {
    every i in 0..j {
      hits[i].score != hits[j].score or hits[i].expires != hits[j].expires
    }
  }
}

pub proof fn same_items_rank_alike<T: Owned>(a: [Hit<T>], b: [Hit<T>]) {
  require is_ranked(a), is_ranked(b), has_no_full_ties(a), has_no_full_ties(b)
  require has_all_of(a, b), has_all_of(b, a)
  claim are_alike(a, b)

  if a.size > 0 and b.size > 0 { same_items_rank_alike(a[..a.size - 1], b[..b.size - 1]) }
}

pub proof fn alike_have_as_many_contenders<T: Owned>(
  a: [Hit<T>],
  b: [Hit<T>],
  places: Size,
  a_provisional: SpecSet<ItemId>,
  b_provisional: SpecSet<ItemId>,
) {
  require is_ranked(a), is_ranked(b), are_alike(a, b)
  require are_provisional_alike(a, b, a_provisional, b_provisional)
  claim contenders(a, places, a_provisional).size == contenders(b, places, b_provisional).size

  prove every i in 0..a.size {
    overtakers(a, a[i], a_provisional) == overtakers(b, b[i], b_provisional)
  }
}
