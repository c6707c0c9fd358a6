// One query's list, and the hits below it that could still place.
//
// A hit is overtaken by each hit that outranks it and lives at least as long. Once that has
// happened as many times as the list has places, it can never place, and is discarded. What's left
// is known as the k-skyband.
import ./changes { Changes }
import ./hits { Hit }

type Candidate<T: Owned> { hit: Hit<T>, times_overtaken: Size }

// The candidates are in order of rank, so the first of them are the list.
pub type Ranking<T: Owned> { places: Size, candidates: List<Candidate<T>> }

pub fn Ranking.new(places: Size) -> Ranking<T> { Ranking { places, candidates: [] } }

// Returns the list, best first.
pub fn Ranking.top(self) -> List<Hit<T>> {
  @candidates.first_items(@places).map(candidate => candidate.hit)
}

// Returns how many hits are retained, including those in the list.
pub fn Ranking.retained(self) -> Size { @candidates.size }

// Returns the time at which a retained hit next expires.
pub fn Ranking.next_expiry(self) -> Moment? {
  // Only the list is searched. A candidate below it has outlived one of those, or it would be gone.
  @candidates.first_items(@places).min_by(candidate => candidate.hit.expires)?.hit.expires
}

// Takes in a new hit, and discards those that can no longer place. Returns none if the list stays
// as it was.
pub fn Ranking.offer(edit self, take hit: Hit<T>) -> Changes<T>? {
  position = @candidates.partition_point(candidate => candidate.hit.outranks(hit))
  if position >= @places {
    @insert(position, hit)
    return none
  }

  before = @top()
  @insert(position, hit)
  Changes.between(before, @top())
}

fn Ranking.insert(edit self, position: Size, take hit: Hit<T>) {
  times_overtaken = @candidates[..position].count(better => better.hit.expires >= hit.expires)
  if times_overtaken >= @places { return }

  for edit worse in @candidates[position..] {
    if worse.hit.expires <= hit.expires { worse.times_overtaken += 1 }
  }

  @candidates.insert(position, Candidate { hit, times_overtaken })
  places = @places
  @candidates.retain(candidate => candidate.times_overtaken < places)
}

// Drops the hits that have expired. No count changes, since a hit never expires before one that it
// has overtaken.
pub fn Ranking.expire(edit self, now: Moment) -> Changes<T> {
  before = @top()
  @candidates.retain(candidate => candidate.hit.expires > now)
  Changes.between(before, @top())
}
