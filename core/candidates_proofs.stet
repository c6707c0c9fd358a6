// Why working on one block at a time gives the same result as working on one long list.
part of candidates

proof fn joined_around<T: Owned>(blocks: [Block<T>], at: Int) {
  require 0 <= at < blocks.size
  claim identical(joined(blocks[..at + 1]), joined(blocks[..at]) + blocks[at].candidates)
  claim identical(joined(blocks), joined(blocks[..at + 1]) + joined(blocks[at + 1..]))
}

proof fn size_of_joined<T: Owned>(blocks: [Block<T>]) {
  require every block in blocks { block.candidates.size <= block_limit }
  claim joined(blocks).size == blocks.sum(block => block.candidates.size)
  claim joined(blocks).size <= blocks.size * block_limit

  if blocks.size > 0 { size_of_joined(blocks[..blocks.size - 1]) }
}

proof fn each_block_is_hopeful<T: Owned>(blocks: [Block<T>], places: Size) {
  require are_hopeful(joined(blocks), places)
  claim every block in blocks { are_hopeful(block.candidates, places) }

  if blocks.size > 0 { each_block_is_hopeful(blocks[..blocks.size - 1], places) }
}

proof fn empty_blocks_add_nothing<T: Owned>(blocks: [Block<T>]) {
  claim identical(joined(blocks.filter(block => block.candidates.size > 0)), joined(blocks))

  if blocks.size > 0 { empty_blocks_add_nothing(blocks[..blocks.size - 1]) }
}

proof fn earliest_of_blocks<T: Owned>(blocks: [Block<T>], time: Moment) {
  require every block in blocks { block.candidates.size > 0 and time <= block.range.earliest }
  claim every candidate in joined(blocks) { time <= candidate.hit.expires }
  claim if any block in blocks { block.range.earliest == time } {
    any candidate in joined(blocks) { candidate.hit.expires == time }
  }

  if blocks.size > 0 { earliest_of_blocks(blocks[..blocks.size - 1], time) }
}

proof fn lasting_grows<T: Owned>(
  candidates: [Candidate<T>],
  end: Int,
  later_end: Int,
  time: Moment,
) {
  require 0 <= end <= later_end <= candidates.size
  claim lasting_in(candidates[..end], time) <= lasting_in(candidates[..later_end], time)
}

proof fn overtaken_by_blocks<T: Owned>(
  before: [Block<T>],
  after: [Block<T>],
  expires: Moment,
  places: Size,
) {
  require before.size == after.size
  require every i in 0..after.size {
    identical(after[i].candidates, overtaken(before[i].candidates, expires, places))
  }

  claim identical(joined(after), overtaken(joined(before), expires, places))

  if before.size > 0 {
    last = before.size - 1
    overtaken_by_blocks(before[..last], after[..last], expires, places)
  }
}

proof fn hopeful_by_blocks<T: Owned>(before: [Block<T>], after: [Block<T>], places: Size) {
  require before.size == after.size
  require every i in 0..after.size {
    identical(after[i].candidates, hopeful(before[i].candidates, places))
  }

  claim identical(joined(after), hopeful(joined(before), places))

  if before.size > 0 {
    hopeful_by_blocks(before[..before.size - 1], after[..after.size - 1], places)
  }
}

proof fn noted_by_blocks<T: Owned>(discards: Discards, before: [Block<T>], after: [Block<T>]) {
  require before.size == after.size
  require every i in 0..after.size {
    has_noted(discards, discards, before[i].candidates, after[i].candidates)
  }

  claim has_noted(discards, discards, joined(before), joined(after))

  if before.size > 0 {
    noted_by_blocks(discards, before[..before.size - 1], after[..after.size - 1])
  }
}

proof fn noted_with_one_more<T: Owned>(
  discards: Discards,
  earlier: Discards,
  before: [Candidate<T>],
  above: [Candidate<T>],
  candidate: Candidate<T>,
  below: [Candidate<T>],
) {
  require has_noted(discards, earlier, before, above + below)
  claim has_noted(discards, earlier, before + [candidate], above + [candidate] + below)
}

proof fn expired_by_blocks<T: Owned>(before: [Block<T>], after: [Block<T>], now: Moment) {
  require before.size == after.size
  require every i in 0..after.size {
    identical(after[i].candidates, before[i].candidates.filter(each => each.hit.expires > now))
  }

  claim identical(joined(after), joined(before).filter(candidate => candidate.hit.expires > now))

  if before.size > 0 {
    expired_by_blocks(before[..before.size - 1], after[..after.size - 1], now)
  }
}

proof fn rank_is_between<T: Owned>(
  above: [Candidate<T>],
  middle: [Candidate<T>],
  below: [Candidate<T>],
  rank: Rank,
) {
  require are_ranked(above + middle + below)
  require middle.size > 0, rank_of(middle[0].hit) >= rank
  require below.size == 0 or rank_of(below[0].hit) < rank
  claim every candidate in above { rank_of(candidate.hit) != rank }
  claim every candidate in below { rank_of(candidate.hit) != rank }
}
