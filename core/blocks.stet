// A short run of a query's retained hits. It knows the range of their expiry times, so a call that
// can't affect any of them returns without reading them.
import ./discards { Discards }
import ./hits { Hit }

// A hit that isn't final may yet be withdrawn, so it overtakes nothing.
pub data Candidate<T: Owned> { hit: Hit<T>, is_final: Bool, times_overtaken: Size }

// The first whole millisecond that a Moment can hold.
const start_of_time = Moment.from_ms(-(1 << 59) / 1000)

// When some candidates expire. It means nothing if there are none.
pub data ExpiryRange {
  earliest: Moment,

  // It's the start of time if none is final, since an optional is slower to work out.
  latest_final: Moment,
}

fn range_of<T: Owned>(candidates: [Candidate<T>]) -> ExpiryRange {
  claim is_range_of(result, candidates)

  var earliest = candidates.first()?.hit.expires else Moment.epoch()
  var latest_final = start_of_time
  for candidate in candidates {
    expires = candidate.hit.expires
    earliest = min(earliest, expires)
    if candidate.is_final { latest_final = max(latest_final, expires) }
  }

  ExpiryRange { earliest, latest_final }
}

pub type Block<T: Owned> {
  pub readonly candidates: List<Candidate<T>>,
  pub readonly range: ExpiryRange,

  // The most candidates that it has held since it last gave back its spare room.
  most_held: Size,
}
  claim is_range_of(@range, @candidates)

pub fn Block.of(take candidates: List<Candidate<T>>) -> Block<T> {
  claim identical(result.candidates, old candidates)

  Block { range: range_of(candidates), most_held: candidates.size, candidates }
}

// Counts the final hits before `end` that live at least until `time`.
pub fn Block.count_lasting(self, end: Size, time: Moment) -> Size {
  require end <= @candidates.size
  claim result == lasting_in(@candidates[..end], time)

  if @range.latest_final < time { return 0 }
  @candidates[..end].count(candidate => candidate.is_final and candidate.hit.expires >= time)
}

// Counts a better final hit against the candidates from `start` on, and discards those that can no
// longer place.
internal fn Block.overtake(
  edit self,
  start: Size,
  expires: Moment,
  places: Size,
  edit discards: Discards,
) {
  proved require start <= @candidates.size, are_hopeful(@candidates, places)
  claim identical(
    @candidates,
    (old @candidates)[..start] + overtaken((old @candidates)[start..], expires, places),
  )
  claim has_noted(discards, old discards, old @candidates, @candidates)

  if @range.earliest > expires { return }

  challenge(edit @candidates[start..], expires, places, edit discards)
  prove identical(
    @candidates,
    (old @candidates)[..start]
      + (old @candidates)[start..].map(candidate => challenged(candidate, expires)),
  )
  prove has_noted(discards, old discards, old @candidates, @candidates)

  // Each hopeless candidate has been noted, so the discards cover those that are about to go.
  prove has_noted_hopeless(discards, old discards, @candidates, places)
  prove has_noted(discards, old discards, @candidates, hopeful(@candidates, places))
  @drop_hopeless(places)
}

// It also notes those that will have to go, since a second pass would slow every arrival.
fn challenge<T: Owned>(
  edit worse: [Candidate<T>],
  expires: Moment,
  places: Size,
  edit discards: Discards,
) {
  proved require every candidate in worse { candidate.times_overtaken < 1 << 56 }
  claim identical(worse, (old worse).map(candidate => challenged(candidate, expires)))
  claim has_noted_hopeless(discards, old discards, worse, places)

  for edit candidate in worse {
    if candidate.hit.expires <= expires { candidate.times_overtaken += 1 }
    if candidate.times_overtaken >= places { discards.note(candidate.hit.expires) }
  }
}

// Discards the candidates that can't place in a list of this many places.
pub fn Block.discard_hopeless(edit self, places: Size, edit discards: Discards) {
  claim identical(@candidates, hopeful(old @candidates, places))
  claim has_noted(discards, old discards, old @candidates, @candidates)

  for candidate in @candidates {
    if candidate.times_overtaken >= places { discards.note(candidate.hit.expires) }
  }

  // These steps spare a long search, which could fail in an importer with claims.
  prove has_noted_hopeless(discards, old discards, @candidates, places)
  prove has_noted(discards, old discards, @candidates, hopeful(@candidates, places))
  @drop_hopeless(places)
}

// Drops the candidates that can't place, which the caller has already noted as discards.
fn Block.drop_hopeless(edit self, places: Size) {
  claim identical(@candidates, hopeful(old @candidates, places))

  @retain(candidate => candidate.times_overtaken < places)
}

pub fn Block.insert(edit self, offset: Size, take candidate: Candidate<T>) {
  require offset <= @candidates.size
  claim identical(
    @candidates,
    (old @candidates)[..offset] + [old candidate] + (old @candidates)[offset..],
  )

  expires = candidate.hit.expires
  @range.earliest = if @candidates.is_empty() { expires } else { min(@range.earliest, expires) }
  if candidate.is_final { @range.latest_final = max(@range.latest_final, expires) }
  @candidates.insert(offset, candidate)
  @most_held = max(@most_held, @candidates.size)
}

pub fn Block.remove(edit self, offset: Size) -> Candidate<T> {
  require offset < @candidates.size
  claim identical(result, (old @candidates)[offset])
  claim identical(@candidates, (old @candidates)[..offset] + (old @candidates)[offset + 1..])

  removed = @candidates.remove(offset)
  give_back_room(edit @candidates, edit @most_held)
  @range = range_of(@candidates)
  removed
}

// Drops the hits that expire at or before `now`.
pub fn Block.expire(edit self, now: Moment) {
  claim identical(@candidates, (old @candidates).filter(candidate => candidate.hit.expires > now))

  if @range.earliest > now { return }

  @retain(candidate => candidate.hit.expires > now)
}

inline fn Block.retain(edit self, should_stay: pure fn(Candidate<T>) -> Bool) {
  @candidates.retain(should_stay)
  give_back_room(edit @candidates, edit @most_held)
  @range = range_of(@candidates)
}

// Shrinks a list once most of what it has held is gone, since a List keeps its room when items
// leave it. Doing so any sooner would copy a block each time that its size wavered.
fn give_back_room<T: Owned>(edit candidates: List<Candidate<T>>, edit most_held: Size) {
  claim identical(candidates, old candidates)

  if candidates.size >= most_held / 2 { return }
  candidates.shrink_to_fit()
  most_held = candidates.size
}

pub fn Block.append(edit self, next: Block<T>) {
  claim identical(@candidates, old @candidates + next.candidates)

  @candidates = @candidates + next.candidates
  @most_held = max(@most_held, @candidates.size)
  @range = range_of(@candidates)
}

// Removes the second half, and returns it.
pub fn Block.split(edit self) -> Block<T> {
  claim identical(@candidates + result.candidates, old @candidates)
  claim @candidates.size == (old @candidates).size / 2

  second_half = @candidates.split_off(@candidates.size / 2)
  @range = range_of(@candidates)
  Block.of(second_half)
}

// The claims are written in terms of these definitions.

spec fn is_range_of<T: Owned>(range: ExpiryRange, candidates: [Candidate<T>]) -> Bool {
  (every candidate in candidates { range.earliest <= candidate.hit.expires })
    and (candidates.size == 0
      or any candidate in candidates { range.earliest == candidate.hit.expires })
    and (every candidate in candidates {
      if candidate.is_final { candidate.hit.expires <= range.latest_final }
    })
}

// Whether each of them could still place.
pub spec fn are_hopeful<T: Owned>(candidates: [Candidate<T>], places: Size) -> Bool {
  every candidate in candidates { candidate.times_overtaken < places }
}

pub spec fn hopeful<T: Owned>(candidates: [Candidate<T>], places: Size) -> [Candidate<T>] {
  candidates.filter(candidate => candidate.times_overtaken < places)
}

// Counts the candidates that haven't expired at that time.
pub spec fn alive_in<T: Owned>(candidates: [Candidate<T>], time: Moment) -> Int {
  candidates.count(candidate => candidate.hit.expires > time)
}

// Whether the discards cover all that they did, and each candidate that has gone since.
pub spec fn has_noted<T: Owned>(
  discards: Discards,
  earlier: Discards,
  before: [Candidate<T>],
  after: [Candidate<T>],
) -> Bool {
  every time: Moment {
    if discards.are_gone_by(time) {
      earlier.are_gone_by(time) and alive_in(after, time) == alive_in(before, time)
    }
  }
}

spec fn has_noted_hopeless<T: Owned>(
  discards: Discards,
  earlier: Discards,
  candidates: [Candidate<T>],
  places: Size,
) -> Bool {
  every time: Moment {
    if discards.are_gone_by(time) {
      earlier.are_gone_by(time) and every candidate in candidates {
        candidate.times_overtaken < places or candidate.hit.expires <= time
      }
    }
  }
}

// Counts the final candidates that live at least until `time`.
pub spec fn lasting_in<T: Owned>(candidates: [Candidate<T>], time: Moment) -> Int {
  candidates.count(candidate => candidate.is_final and candidate.hit.expires >= time)
}

// The candidates that are left after a better final hit arrives.
pub spec fn overtaken<T: Owned>(
  worse: [Candidate<T>],
  expires: Moment,
  places: Size,
) -> [Candidate<T>] {
  worse
    .map(candidate => challenged(candidate, expires))
    .filter(candidate => candidate.times_overtaken < places)
}

spec fn challenged<T: Owned>(candidate: Candidate<T>, expires: Moment) -> Candidate<T> {
  if candidate.hit.expires > expires or candidate.times_overtaken >= 1 << 56 { return candidate }
  Candidate { ..candidate, times_overtaken: candidate.times_overtaken + 1 }
}
