// A short run of a query's retained hits. It knows the range of their expiry times, so a call that
// can't affect any of them returns without reading them.
import ./discards { Discards }
import ./hits { Hit }

// A hit that isn't final may yet be withdrawn, so it overtakes nothing.
pub data Candidate<T: Owned> { hit: Hit<T>, is_final: Bool, times_overtaken: Size }

// The first whole millisecond that a Moment can hold.
const start_of_time = Moment.from_ms(-(1 << 59) / 1000)

pub type Block<T: Owned> {
  pub readonly candidates: List<Candidate<T>>,
  pub readonly earliest: Moment,

  // It's the start of time if none is final, since an optional is slower to work out.
  latest_final: Moment,

  // The most candidates that it has held since it last gave back its spare room.
  most_held: Size,
}
  claim every candidate in @candidates { @earliest <= candidate.hit.expires }
  claim @candidates.is_empty()
    or any candidate in @candidates { @earliest == candidate.hit.expires }
  claim every candidate in @candidates {
    if candidate.is_final { candidate.hit.expires <= @latest_final }
  }

// The range of an empty block means nothing.
//
// A List keeps its room when items leave it, so say how many this one has held. It's shrunk only
// once most of those have gone, so that a block whose size wavers isn't copied each time.
pub fn Block.of(take candidates: List<Candidate<T>>, most_held: Size = 0) -> Block<T> {
  claim identical(result.candidates, old candidates)

  is_sparse = candidates.size < most_held / 2
  if is_sparse { candidates.shrink_to_fit() }
  held = if is_sparse { candidates.size } else { max(most_held, candidates.size) }

  var earliest = candidates.first()?.hit.expires else Moment.epoch()
  var latest_final = start_of_time
  for candidate in candidates {
    expires = candidate.hit.expires
    earliest = min(earliest, expires)
    if candidate.is_final { latest_final = max(latest_final, expires) }
  }

  Block { candidates, earliest, latest_final, most_held: held }
}

// Counts the final hits before `end` that live at least until `time`.
pub fn Block.count_lasting(self, end: Size, time: Moment) -> Size {
  require end <= @candidates.size
  claim result == lasting_in(@candidates[..end], time)

  if @latest_final < time { return 0 }
  @candidates[..end].count(candidate => candidate.is_final and candidate.hit.expires >= time)
}

// Counts a better final hit against the candidates from `start` on, and discards those that can no
// longer place.
internal fn Block.overtake(
  edit self,
  start: Size,
  expires: Moment,
  places: Size,
  edit discards: Discards,
) {
  proved require start <= @candidates.size, are_hopeful(@candidates, places)
  claim identical(
    @candidates,
    (old @candidates)[..start] + overtaken((old @candidates)[start..], expires, places),
  )
  claim has_noted(discards, old discards, old @candidates, @candidates)

  if @earliest > expires { return }

  challenge(edit @candidates[start..], expires, places, edit discards)
  prove identical(
    @candidates,
    (old @candidates)[..start]
      + (old @candidates)[start..].map(candidate => challenged(candidate, expires)),
  )
  prove has_noted_hopeless(discards, old discards, @candidates, places)
  prove has_noted(discards, old discards, old @candidates, @candidates)
  prove has_noted(discards, old discards, @candidates, hopeful(@candidates, places))
  @candidates.retain(candidate => candidate.times_overtaken < places)
  self = Block.of(replace(edit @candidates, []), @most_held)
}

// It also notes those that will have to go, since a second pass would slow every arrival.
fn challenge<T: Owned>(
  edit worse: [Candidate<T>],
  expires: Moment,
  places: Size,
  edit discards: Discards,
) {
  proved require every candidate in worse { candidate.times_overtaken < 1 << 56 }
  claim identical(worse, (old worse).map(candidate => challenged(candidate, expires)))
  claim has_noted_hopeless(discards, old discards, worse, places)

  for edit candidate in worse {
    if candidate.hit.expires <= expires { candidate.times_overtaken += 1 }
    if candidate.times_overtaken >= places { discards.note(candidate.hit.expires) }
  }
}

// Discards the candidates that can't place in a list of this many places.
pub fn Block.discard_hopeless(edit self, places: Size, edit discards: Discards) {
  claim identical(@candidates, hopeful(old @candidates, places))
  claim has_noted(discards, old discards, old @candidates, @candidates)

  for candidate in @candidates {
    if candidate.times_overtaken >= places { discards.note(candidate.hit.expires) }
  }

  // These steps spare a long search, which an importer's proof may not get.
  prove has_noted_hopeless(discards, old discards, @candidates, places)
  prove has_noted(discards, old discards, @candidates, hopeful(@candidates, places))
  @candidates.retain(candidate => candidate.times_overtaken < places)
  self = Block.of(replace(edit @candidates, []), @most_held)
}

pub fn Block.insert(edit self, offset: Size, take candidate: Candidate<T>) {
  require offset <= @candidates.size
  claim identical(
    @candidates,
    (old @candidates)[..offset] + [old candidate] + (old @candidates)[offset..],
  )

  expires = candidate.hit.expires
  @earliest = if @candidates.is_empty() { expires } else { min(@earliest, expires) }
  if candidate.is_final { @latest_final = max(@latest_final, expires) }
  @candidates.insert(offset, candidate)
  @most_held = max(@most_held, @candidates.size)
}

pub fn Block.remove(edit self, offset: Size) -> Candidate<T> {
  require offset < @candidates.size
  claim identical(result, (old @candidates)[offset])
  claim identical(@candidates, (old @candidates)[..offset] + (old @candidates)[offset + 1..])

  removed = @candidates.remove(offset)
  self = Block.of(replace(edit @candidates, []), @most_held)
  removed
}

// Drops the hits that expire at or before `now`.
pub fn Block.expire(edit self, now: Moment) {
  claim identical(@candidates, (old @candidates).filter(candidate => candidate.hit.expires > now))

  if @earliest > now { return }

  @candidates.retain(candidate => candidate.hit.expires > now)
  self = Block.of(replace(edit @candidates, []), @most_held)
}

pub fn Block.append(edit self, next: Block<T>) {
  claim identical(@candidates, old @candidates + next.candidates)

  self = Block.of(@candidates + next.candidates, @most_held)
}

// Removes the second half, and returns it.
pub fn Block.split(edit self) -> Block<T> {
  claim identical(@candidates + result.candidates, old @candidates)
  claim @candidates.size == (old @candidates).size / 2

  second_half = @candidates.split_off(@candidates.size / 2)
  self = Block.of(replace(edit @candidates, []), @most_held)
  Block.of(second_half)
}

// The claims are written in terms of these definitions.

// Whether each of them could still place.
pub spec fn are_hopeful<T: Owned>(candidates: [Candidate<T>], places: Size) -> Bool {
  every candidate in candidates { candidate.times_overtaken < places }
}

pub spec fn hopeful<T: Owned>(candidates: [Candidate<T>], places: Size) -> [Candidate<T>] {
  candidates.filter(candidate => candidate.times_overtaken < places)
}

// Counts the candidates that haven't expired at that time.
pub spec fn alive_in<T: Owned>(candidates: [Candidate<T>], time: Moment) -> Int {
  candidates.count(candidate => candidate.hit.expires > time)
}

// Whether the discards cover all that they did, and each candidate that has gone since.
pub spec fn has_noted<T: Owned>(
  discards: Discards,
  earlier: Discards,
  before: [Candidate<T>],
  after: [Candidate<T>],
) -> Bool {
  every time: Moment {
    if discards.are_gone_by(time) {
      earlier.are_gone_by(time) and alive_in(after, time) == alive_in(before, time)
    }
  }
}

spec fn has_noted_hopeless<T: Owned>(
  discards: Discards,
  earlier: Discards,
  candidates: [Candidate<T>],
  places: Size,
) -> Bool {
  every time: Moment {
    if discards.are_gone_by(time) {
      earlier.are_gone_by(time) and every candidate in candidates {
        candidate.times_overtaken < places or candidate.hit.expires <= time
      }
    }
  }
}

// Counts the final candidates that live at least until `time`.
pub spec fn lasting_in<T: Owned>(candidates: [Candidate<T>], time: Moment) -> Int {
  candidates.count(candidate => candidate.is_final and candidate.hit.expires >= time)
}

// The candidates that are left after a better final hit arrives.
pub spec fn overtaken<T: Owned>(
  worse: [Candidate<T>],
  expires: Moment,
  places: Size,
) -> [Candidate<T>] {
  worse
    .map(candidate => challenged(candidate, expires))
    .filter(candidate => candidate.times_overtaken < places)
}

spec fn challenged<T: Owned>(candidate: Candidate<T>, expires: Moment) -> Candidate<T> {
  if candidate.hit.expires > expires or candidate.times_overtaken >= 1 << 56 { return candidate }
  Candidate { ..candidate, times_overtaken: candidate.times_overtaken + 1 }
}
