// The hits that one query retains, in order of rank.
//
// There's no limit to how many can be waiting for their turn, so they're kept in short blocks, and
// a call looks inside only those that matter to it.
import ./blocks {
  Block, Candidate, alive_in, are_hopeful, has_noted, hopeful, lasting_in, overtaken,
}
import ./discards { Discards }
import ./hits { Hit, Rank, is_better, rank_of }

part candidates_proofs

// A call reads a few blocks in full and only the range of the others, so this balances the two.
const block_limit = 256

pub type Candidates<T: Owned> { blocks: List<Block<T>>, pub readonly discards: Discards }
  claim every block in @blocks { 1 <= block.candidates.size <= block_limit }

pub fn Candidates.new() -> Candidates<T> {
  claim result.all().size == 0 and result.discards.last_expiry is none

  Candidates { blocks: [], discards: Discards.new() }
}

pub fn Candidates.size(self) -> Size {
  claim result == @all().size

  proof size_of_joined(@blocks)
  @blocks.sum(block => block.candidates.size)
}

// Returns the best `count` hits, or all of them if there are fewer.
pub fn Candidates.best(self, count: Size) -> List<Hit<T>> {
  claim identical(result, first_hits(@all(), count))

  var best = List<Hit<T>>()
  for block in @blocks {
    if best.size == count { break }
    best.append(block.candidates.first_items(count - best.size).map(candidate => candidate.hit))
  }

  best
}

// Returns when a hit first expires, whether it's in the list or waits below it.
pub fn Candidates.first_expiry(self) -> Moment? {
  claim is_first_expiry(result, @all())

  var first = (try @blocks.first()).range.earliest
  for block in @blocks { first = min(first, block.range.earliest) }

  // This spares a long search, which could fail in an importer with claims.
  proof earliest_of_blocks(@blocks, first)
  first
}

// Returns where a new hit belongs.
pub fn Candidates.position_of(self, hit: Hit<T>) -> Size {
  claim result <= @all().size
  claim result == 0 or is_better(@all()[result - 1].hit, hit)
  claim result == @all().size or not is_better(@all()[result].hit, hit)

  if @blocks.is_empty() { return 0 }

  // It belongs in the last block that starts with a better hit, or else in the first.
  at = @blocks[1..].partition_point(block => block.candidates[0].hit.outranks(hit))
  proof joined_around(@blocks, at)
  proof if at + 1 < @blocks.size { joined_around(@blocks[at + 1..], 0) }
  proof size_of_joined(@blocks[..at])
  @blocks[..at].sum(block => block.candidates.size)
    + @blocks[at].candidates.partition_point(candidate => candidate.hit.outranks(hit))
}

// Adds a hit unless it's already been overtaken `places` times, and discards those that now have.
internal fn Candidates.insert(
  edit self,
  position: Size,
  take hit: Hit<T>,
  is_final: Bool,
  places: Size,
) {
  proved require position <= @all().size
  proved require are_hopeful(@all(), places)
  claim identical(@all(), inserted((old self).all(), position, old hit, is_final, places))
  claim every time: Moment {
    if @discards.are_gone_by(time) {
      (old @discards).are_gone_by(time)
        and alive_in(@all(), time)
          == alive_in((old self).all(), time) + Int((old hit).expires > time)
    }
  }

  expires = hit.expires
  if @blocks.is_empty() {
    if places == 0 { return @discards.note(expires) }
    @blocks = [Block.of([Candidate { hit, is_final, times_overtaken: 0 }])]
    return
  }

  // Find the block that holds the position, and count the overtakers on the way.
  var at = 0, offset = position, times_overtaken = 0
  while offset > @blocks[at].candidates.size {
    invariant position == joined(@blocks[..at]).size + offset
    invariant times_overtaken == lasting_in(joined(@blocks[..at]), expires)
    invariant at == 0 or times_overtaken < places

    proof joined_around(@blocks, at)
    proof lasting_grows(@all(), joined(@blocks[..=at]).size, position, expires)
    times_overtaken += @blocks[at].count_lasting(@blocks[at].candidates.size, expires)
    if times_overtaken >= places { return @discards.note(expires) }
    offset -= @blocks[at].candidates.size
    at += 1
  }

  proof joined_around(@blocks, at)
  prove identical(@all()[..position], joined(@blocks[..at]) + @blocks[at].candidates[..offset])
  times_overtaken += @blocks[at].count_lasting(offset, expires)
  if times_overtaken >= places { return @discards.note(expires) }

  proof each_block_is_hopeful(@blocks, places)
  candidate = Candidate { hit, is_final, times_overtaken }
  insert_at(edit @blocks, at, offset, candidate, places, edit @discards)
  split_if_full(edit @blocks, at)
  drop_empty_and_shrink(edit @blocks)
}

// Returns the position of the hit with this rank, or none if it isn't retained.
internal fn Candidates.find(self, rank: Rank) -> Size? {
  proved require are_ranked(@all())
  claim if result is some(position) {
    position < @all().size and rank_of(@all()[position].hit) == rank
  } else {
    every candidate in @all() { rank_of(candidate.hit) != rank }
  }

  // It can only be in the last block that starts with a hit at least as good.
  at = @blocks.partition_point(block => rank_of(block.candidates[0].hit) >= rank) - 1
  proof if at + 1 < @blocks.size { joined_around(@blocks[at + 1..], 0) }
  if at < 0 { return none }

  proof joined_around(@blocks, at)
  proof size_of_joined(@blocks[..at])
  proof rank_is_between(
    joined(@blocks[..at]),
    @blocks[at].candidates,
    joined(@blocks[at + 1..]),
    rank,
  )
  offset = try @blocks[at].candidates.find_where(candidate => rank_of(candidate.hit) == rank)
  @blocks[..at].sum(block => block.candidates.size) + offset
}

// Removes a hit, and returns it. No count changes, so it should be one that has overtaken nothing.
internal fn Candidates.remove(edit self, position: Size) -> Hit<T> {
  proved require position < @all().size
  claim identical(result, (old self).all()[position].hit)
  claim identical(@all(), (old self).all()[..position] + (old self).all()[position + 1..])

  var at = 0, offset = position
  while offset >= @blocks[at].candidates.size {
    invariant position == joined(@blocks[..at]).size + offset

    offset -= @blocks[at].candidates.size
    at += 1
  }

  proof joined_around(@blocks, at)
  removed = @blocks[at].remove(offset)
  proof joined_around(@blocks, at)
  drop_empty_and_shrink(edit @blocks)
  removed.hit
}

// Drops the hits that expire at or before `now`.
pub fn Candidates.expire(edit self, now: Moment) {
  claim identical(@all(), (old self).all().filter(candidate => candidate.hit.expires > now))

  for edit block in @blocks { block.expire(now) }
  proof expired_by_blocks(old @blocks, @blocks, now)
  drop_empty_and_shrink(edit @blocks)
}

// Discards the hits that can't place in a list of this many places. No count changes, since
// whatever such a hit has overtaken goes too.
pub fn Candidates.discard_hopeless(edit self, places: Size) {
  claim identical(@all(), hopeful((old self).all(), places))
  claim has_noted(@discards, old @discards, (old self).all(), @all())

  for edit block in @blocks { block.discard_hopeless(places, edit @discards) }
  proof hopeful_by_blocks(old @blocks, @blocks, places)
  proof noted_by_blocks(@discards, old @blocks, @blocks)
  drop_empty_and_shrink(edit @blocks)
}

// Puts a candidate in a block, and if it's final, counts it against all those below it. This may
// leave that block too full, and later ones empty.
fn insert_at<T: Owned>(
  edit blocks: [Block<T>],
  at: Size,
  offset: Size,
  take candidate: Candidate<T>,
  places: Size,
  edit discards: Discards,
) {
  proved require at < blocks.size, offset <= blocks[at].candidates.size
  proved require every block in blocks { are_hopeful(block.candidates, places) }
  claim identical(
    joined(blocks),
    joined((old blocks)[..at])
      + (old blocks)[at].candidates[..offset]
      + [old candidate]
      + left_below(
        old candidate,
        (old blocks)[at].candidates[offset..] + joined((old blocks)[at + 1..]),
        places,
      ),
  )
  claim every i in 0..blocks.size {
    blocks[i].candidates.size <= (old blocks)[i].candidates.size + Int(i == at)
  }

  claim has_noted(discards, old discards, joined(old blocks) + [old candidate], joined(blocks))

  proof joined_around(blocks, at)
  if candidate.is_final {
    expires = candidate.hit.expires
    overtake_all(edit blocks[at + 1..], expires, places, edit discards)
    blocks[at].overtake(offset, expires, places, edit discards)
  }

  proof joined_around(blocks, at)
  prove has_noted(discards, old discards, joined(old blocks), joined(blocks))
  spec above = joined(blocks[..at]) + blocks[at].candidates[..offset]
  spec below = blocks[at].candidates[offset..] + joined(blocks[at + 1..])
  prove identical(joined(blocks), above + below)
  blocks[at].insert(offset, candidate)
  proof joined_around(blocks, at)
  prove identical(joined(blocks), above + [old candidate] + below)
  proof noted_with_one_more(discards, old discards, joined(old blocks), above, old candidate, below)
}

fn overtake_all<T: Owned>(
  edit blocks: [Block<T>],
  expires: Moment,
  places: Size,
  edit discards: Discards,
) {
  proved require every block in blocks { are_hopeful(block.candidates, places) }
  claim identical(joined(blocks), overtaken(joined(old blocks), expires, places))
  claim every i in 0..blocks.size { blocks[i].candidates.size <= (old blocks)[i].candidates.size }
  claim has_noted(discards, old discards, joined(old blocks), joined(blocks))

  for edit block in blocks { block.overtake(0, expires, places, edit discards) }

  proof overtaken_by_blocks(old blocks, blocks, expires, places)
  proof noted_by_blocks(discards, old blocks, blocks)
}

fn split_if_full<T: Owned>(edit blocks: List<Block<T>>, at: Size) {
  proved require at < blocks.size
  proved require every i in 0..blocks.size {
    blocks[i].candidates.size <= block_limit + Int(i == at)
  }

  claim identical(joined(blocks), joined(old blocks))
  claim every block in blocks { block.candidates.size <= block_limit }

  if blocks[at].candidates.size <= block_limit { return }
  second_half = blocks[at].split()
  blocks.insert(at + 1, second_half)
  proof joined_around(old blocks, at)
  proof joined_around(blocks, at + 1)
  join_small(edit blocks)
}

// Hits that go can leave many blocks nearly empty, and each still costs its memory, and time on
// every call. Only a split adds a block, so it's enough to join them up then.
fn join_small<T: Owned>(edit blocks: List<Block<T>>) {
  proved require every block in blocks { block.candidates.size <= block_limit }
  claim identical(joined(blocks), joined(old blocks))
  claim every block in blocks { block.candidates.size <= block_limit }

  separate = replace(edit blocks, [])
  for block in take separate {
    if edit blocks.last() is some(last)
        and last.candidates.size + block.candidates.size <= block_limit / 2 {
      last.append(block)
    } else {
      blocks.push(block)
    }
  }
}

fn drop_empty_and_shrink<T: Owned>(edit blocks: List<Block<T>>) {
  proved require every block in blocks { block.candidates.size <= block_limit }
  claim identical(joined(blocks), joined(old blocks))
  claim every block in blocks { 1 <= block.candidates.size <= block_limit }

  proof empty_blocks_add_nothing(blocks)
  count = blocks.size
  blocks.retain(block => block.candidates.size > 0)

  // Otherwise each query would keep room for the largest backlog that it ever had.
  if blocks.size < count { blocks.shrink_to_fit() }
}

// The claims are written in terms of these definitions.

pub spec fn Candidates.all(self) -> [Candidate<T>] { joined(@blocks) }

spec fn joined<T: Owned>(blocks: [Block<T>]) -> [Candidate<T>] {
  last = blocks.last() else return []
  joined(blocks[..blocks.size - 1]) + last.candidates
}

pub spec fn are_ranked<T: Owned>(candidates: [Candidate<T>]) -> Bool {
  every j in 0..candidates.size {
    every i in 0..j { is_better(candidates[i].hit, candidates[j].hit) }
  }
}

pub spec fn first_hits<T: Owned>(candidates: [Candidate<T>], count: Size) -> [Hit<T>] {
  candidates[..min(count, candidates.size)].map(candidate => candidate.hit)
}

spec fn is_first_expiry<T: Owned>(first: Moment?, candidates: [Candidate<T>]) -> Bool {
  time = first else return candidates.size == 0
  (any candidate in candidates { candidate.hit.expires == time })
    and (every candidate in candidates { candidate.hit.expires >= time })
}

pub spec fn inserted<T: Owned>(
  candidates: [Candidate<T>],
  position: Int,
  hit: Hit<T>,
  is_final: Bool,
  places: Size,
) -> [Candidate<T>] {
  require 0 <= position <= candidates.size

  times_overtaken = lasting_in(candidates[..position], hit.expires)
  if times_overtaken >= places { return candidates }
  candidate = Candidate { hit, is_final, times_overtaken }
  candidates[..position] + [candidate] + left_below(candidate, candidates[position..], places)
}

spec fn left_below<T: Owned>(
  candidate: Candidate<T>,
  worse: [Candidate<T>],
  places: Size,
) -> [Candidate<T>] {
  if candidate.is_final { overtaken(worse, candidate.hit.expires, places) } else { worse }
}
