// A hit is an item as one query sees it. This module says how hits are ranked.

// Items are numbered in their order of arrival.
pub type ItemId = distinct Int

// A sum of products of 32-bit weights, which is too wide for an Int.
pub type Score = i128

// Every hit for an item shares one copy of it, which is freed with the last of them.
pub data Hit<T: Owned> { id: ItemId, score: Score, expires: Moment, item: Frozen<T> }

// Where a hit stands, which is enough to find it without its item. Ranks are compared
// field by field, and the greater is the better.
pub data Rank { score: Score, expires: Moment, id: ItemId }

pub Rank is Ordered

pub fn rank_of<T: Owned>(hit: Hit<T>) -> Rank {
  Rank { score: hit.score, expires: hit.expires, id: hit.id }
}

// The higher score wins, then the later expiry, and then the later arrival.
pub fn Hit.outranks(self, other: Hit<T>) -> Bool {
  claim result == is_better(self, other)

  rank_of(self) > rank_of(other)
}

pub spec fn is_better<T: Owned>(hit: Hit<T>, other: Hit<T>) -> Bool {
  if hit.score != other.score { return hit.score > other.score }
  if hit.expires != other.expires { return hit.expires > other.expires }
  hit.id > other.id
}

// Whether the hits are in order of rank, with none of them twice.
pub spec fn is_ranked<T: Owned>(hits: [Hit<T>]) -> Bool {
  every j in 0..hits.size {
    every i in 0..j { is_better(hits[i], hits[j]) }
  }
}
