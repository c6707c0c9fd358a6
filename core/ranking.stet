// One query's list, and the hits below it that could still place.
//
// A hit is overtaken by each hit that outranks it and lives at least as long. Once that has
// happened as many times as the list has places, it can never place, and is discarded. What's left
// is known as the k-skyband.
import ./changes { Changes }
import ./hits { Hit, is_better, is_ranked }

part ranking_proofs

type Candidate<T: Owned> { hit: Hit<T>, times_overtaken: Size }

pub type Ranking<T: Owned> {
  pub readonly places: Size,

  // These are in order of rank, so the first of them are the list.
  candidates: List<Candidate<T>>,

  // The full ranking of every unexpired hit that was offered, which only the claims keep.
  pub readonly full: ProofOnly<List<Hit<T>>>,
}
  claim is_ranked(@full)
  claim identical(@candidates, skyband([], @full, @places))

pub fn Ranking.new(places: Size) -> Ranking<T> {
  claim result.places == places and result.full.size == 0

  Ranking { places, candidates: [], full: proof_only([]) }
}

// Returns the list, best first.
pub fn Ranking.top(self) -> List<Hit<T>> {
  claim identical(result, @full_top())

  proof skyband_starts_with_top(@full, @places)
  @candidates.first_items(@places).map(candidate => candidate.hit)
}

// Returns how many hits are retained, including those in the list.
pub fn Ranking.retained(self) -> Size {
  claim result == contenders(@full, @places).size

  proof retains_just_the_contenders(self)
  @candidates.size
}

// Returns the time at which a retained hit next expires.
pub fn Ranking.next_expiry(self) -> Moment? {
  claim result == @due()

  // Only the list is searched. A candidate below it outlives one of those, or it would be gone.
  proof skyband_starts_with_top(@full, @places)
  @candidates.first_items(@places).min_by(candidate => candidate.hit.expires)?.hit.expires
}

// Takes in a new hit, and discards those that can no longer place. Returns none if the list stays
// as it was.
pub fn Ranking.offer(edit self, take hit: Hit<T>) -> Changes<T>? {
  proved require every earlier in @full { earlier.id < hit.id }
  claim @has_gained(old self, old hit)
  claim every now: Moment {
    if (old self).is_current(now) and (old hit).expires > now { @is_current(now) }
  }

  claim if result is some(changes) {
    changes.describe((old self).full_top(), @full_top()) and not changes.are_empty()
  } else {
    identical(@full_top(), (old self).full_top())
  }

  position = @candidates.partition_point(candidate => candidate.hit.outranks(hit))
  before = if position < @places { some(@top()) } else { none }

  proof skyband_with_hit(@full, hit, @places, position)
  proof skyband_starts_with_top(@full, @places)
  @full = proof_only(with_hit(@full, hit))
  insert(edit @candidates, position, hit, @places)
  proof skyband_starts_with_top(@full, @places)
  Changes.between(try before, @top())
}

fn insert<T: Owned>(
  edit candidates: List<Candidate<T>>,
  position: Size,
  take hit: Hit<T>,
  places: Size,
) {
  require position <= candidates.size
  proved require every candidate in candidates { candidate.times_overtaken < places }
  claim identical(candidates, inserted(old candidates, position, old hit, places))
  claim if every candidate in old candidates { candidate.times_overtaken < places } {
    candidates.size >= position and identical(candidates[..position], (old candidates)[..position])
  }

  times_overtaken = candidates[..position].count(better => better.hit.expires >= hit.expires)
  if times_overtaken >= places { return }

  spec above = candidates[..position] + [Candidate { hit, times_overtaken }]
  spec below = candidates[position..].map(candidate => challenged(candidate, hit.expires))
  overtake(edit candidates[position..], hit.expires)
  candidates.insert(position, Candidate { hit, times_overtaken })
  prove identical(candidates, above + below)
  proof if every candidate in above { candidate.times_overtaken < places } {
    filter_all(above, candidate => candidate.times_overtaken < places)
  }

  candidates.retain(candidate => candidate.times_overtaken < places)
}

fn overtake<T: Owned>(edit worse: [Candidate<T>], expires: Moment) {
  proved require every candidate in worse { candidate.times_overtaken < 1 << 56 }
  claim identical(worse, (old worse).map(candidate => challenged(candidate, expires)))

  for edit candidate in worse {
    if candidate.hit.expires <= expires { candidate.times_overtaken += 1 }
  }
}

// Drops the hits that have expired. No count changes, since a hit never expires before one that it
// has overtaken.
pub fn Ranking.expire(edit self, now: Moment) -> Changes<T> {
  claim @has_expired(old self, now)
  claim result.describe((old self).full_top(), @full_top())
  claim if not (old self).is_current(now) { not result.are_empty() }

  before = @top()
  proof skyband_of_unexpired(@full, now, @places)
  @full = proof_only(unexpired(@full, now))
  @candidates.retain(candidate => candidate.hit.expires > now)
  Changes.between(before, @top())
}

// A Ranking retains the hits that could place, and no others.
pub proof fn retains_just_the_contenders<T: Owned>(ranking: Ranking<T>) {
  claim identical(
    ranking.candidates.map(each => each.hit),
    contenders(ranking.full, ranking.places),
  )

  skyband_is_contenders(ranking.full, ranking.full.size, ranking.places)
}

// The claims are written in terms of these definitions.

pub spec fn Ranking.has_gained(self, earlier: Ranking<T>, hit: Hit<T>) -> Bool {
  @places == earlier.places and identical(@full, with_hit(earlier.full, hit))
}

pub spec fn Ranking.has_expired(self, earlier: Ranking<T>, now: Moment) -> Bool {
  @places == earlier.places and identical(@full, unexpired(earlier.full, now)) and @is_current(now)
}

// When the first hit in the list expires.
pub spec fn Ranking.due(self) -> Moment? { earliest_expiry(@full_top()) }

pub spec fn Ranking.is_current(self, now: Moment) -> Bool {
  if @due() is some(time) { time > now }
}

spec fn earliest_expiry<T: Owned>(hits: [Hit<T>]) -> Moment? {
  claim (result is none) == (hits.size == 0)
  claim if result is some(time) {
    any hit in hits { hit.expires == time }
  }

  claim if result is some(time) {
    every hit in hits { hit.expires >= time }
  }

  last = try hits.last()
  earlier = earliest_expiry(hits[..hits.size - 1]) else return last.expires
  if earlier < last.expires { earlier } else { last.expires }
}

// What the list should be.
pub spec fn Ranking.full_top(self) -> [Hit<T>] { @full[..min(@places, @full.size)] }

pub spec fn with_hit<T: Owned>(hits: [Hit<T>], hit: Hit<T>) -> [Hit<T>] {
  hits.filter(other => is_better(other, hit))
    + [hit]
    + hits.filter(other => not is_better(other, hit))
}

pub spec fn unexpired<T: Owned>(hits: [Hit<T>], now: Moment) -> [Hit<T>] {
  hits.filter(hit => hit.expires > now)
}

// The hits that would be in the list in the last moment of their lives, if no more came. Any other
// has enough better ones above it for as long as it lives, and later arrivals only add to those.
pub spec fn contenders<T: Owned>(hits: [Hit<T>], places: Size) -> [Hit<T>] {
  hits.filter(hit => overtakers(hits, hit) < places)
}

pub spec fn overtakers<T: Owned>(hits: [Hit<T>], hit: Hit<T>) -> Int {
  hits.count(other => is_better(other, hit) and other.expires >= hit.expires)
}
