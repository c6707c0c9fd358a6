import random
import ./hits { ItemId }
import /tests/times { at }

// Does to one plain list what `Candidates.insert` does to its blocks. Returns the expiry times of
// the hits that it discards.
fn insert_plainly(
  edit list: List<Candidate<Int>>,
  hit: Hit<Int>,
  is_final: Bool,
  places: Size,
) -> List<Moment> {
  position = list.count(candidate => candidate.hit.outranks(hit))
  times_overtaken =
    list[..position].count(better => better.is_final and better.hit.expires >= hit.expires)
  if times_overtaken >= places { return [hit.expires] }
  for edit worse in list[position..] {
    if is_final and worse.hit.expires <= hit.expires { worse.times_overtaken += 1 }
  }

  list.insert(position, Candidate { hit, is_final, times_overtaken })
  discard_plainly(edit list, places)
}

fn discard_plainly(edit list: List<Candidate<Int>>, places: Size) -> List<Moment> {
  hopeless = list.filter(candidate => candidate.times_overtaken >= places)
  list.retain(candidate => candidate.times_overtaken < places)
  hopeless.map(candidate => candidate.hit.expires)
}

// Lower scores mostly live longer, so many hits are retained. Now and then one overtakes hundreds
// of them, or has been overtaken by hits that are far above it.
fn random_hit(edit rng: random.Rng, id: Int) -> Hit<Int> {
  step = rng.below(4000)
  spread = if rng.below(150) == 0 { 2000 } else { 3 }
  expires = at(step + rng.below(2 * spread) - spread)
  Hit { id: ItemId(id), score: -step / 2, expires, item: Frozen.of(id) }
}

test "blocks that fill, split and empty hold just what one plain list would" {
  places = each(4, 12, 300)
  provisional_in_ten = each(0, 7)
  var rng = random.new(each(0..2)), candidates = Candidates<Int>.new()
  var list = List<Candidate<Int>>(), discarded = List<Moment>(), most_blocks = 0
  for id in 0..2000 {
    if id >= 1500 and id % 10 == 0 {
      now = at((id - 1500) * 9)
      candidates.expire(now)
      list.retain(candidate => candidate.hit.expires > now)
    } else {
      hit = random_hit(edit rng, id)
      is_final = id % 10 >= provisional_in_ten
      candidates.insert(candidates.position_of(hit), hit, is_final, places)
      discarded += insert_plainly(edit list, hit, is_final, places)
    }

    if id % 4 == 0 and list.size > 0 {
      position = id * 37 % list.size
      if not list[position].is_final {
        hit = list.remove(position).hit
        expect candidates.find(rank_of(hit)) == position and candidates.remove(position) == hit
        expect candidates.find(rank_of(hit)) is none
      }
    }

    most_blocks = max(most_blocks, candidates.blocks.size)
    expect candidates.size() == list.size
    expect candidates.discards.last_expiry == discarded.max()
    if id % 10 == 0 {
      expect candidates.first_expiry() == list.map(candidate => candidate.hit.expires).min()
      expect candidates.blocks.flat_map(block => copy block.candidates) == list
      expect candidates.best(places) == list.first_items(places).map(candidate => candidate.hit)
    }
  }

  expect most_blocks >= 3
}

test "fewer places discard from every block just what they would from one plain list" {
  var rng = random.new(each(0..2)), candidates = Candidates<Int>.new()
  var list = List<Candidate<Int>>(), discarded = List<Moment>()
  for id in 0..1500 {
    hit = random_hit(edit rng, id)
    candidates.insert(candidates.position_of(hit), hit, is_final: id % 3 > 0, places: 300)
    discarded += insert_plainly(edit list, hit, is_final: id % 3 > 0, places: 300)
  }

  expect candidates.blocks.size >= 3
  for places in [100, 4, 1, 0] {
    candidates.discard_hopeless(places)
    discarded += discard_plainly(edit list, places)
    expect candidates.blocks.flat_map(block => copy block.candidates) == list
    expect candidates.first_expiry() == list.map(candidate => candidate.hit.expires).min()
    expect candidates.discards.last_expiry == discarded.max()
  }

  expect candidates.blocks.is_empty()
}

test "one hit can empty every block" {
  var candidates = Candidates<Int>.new()
  for id in 0..1000 {
    hit = Hit<Int> { id: ItemId(id), score: -id, expires: at(id), item: Frozen.of(id) }
    candidates.insert(candidates.position_of(hit), hit, is_final: true, places: 1)
  }

  expect candidates.size() == 1000 and candidates.discards.last_expiry is none
  best = Hit<Int> { id: ItemId(1000), score: 0, expires: at(999), item: Frozen.of(1000) }
  candidates.insert(candidates.position_of(best), best, is_final: true, places: 1)
  expect candidates.best(1000) == [best] and candidates.blocks.size == 1
  candidates.expire(at(999))
  expect candidates.blocks.is_empty() and candidates.discards.last_expiry == at(999)
}

test "hits that are withdrawn don't leave a trail of nearly empty blocks" {
  var candidates = Candidates<Int>.new()
  for id in 0..10_000 {
    hit = Hit<Int> { id: ItemId(id), score: id, expires: at(1), item: Frozen.of(id) }
    candidates.insert(0, hit, is_final: false, places: 1)
    if id >= 500 and id % 100 != 0 { _ = candidates.remove(500) }
  }

  expect candidates.size() == 595 and candidates.blocks.size <= 10
  expect candidates.best(595)[500..].map(hit => hit.item.value)
    == List.filled_by(95, n => 9400 - 100 * n)
}
