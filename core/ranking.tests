import ./hits { ItemId, rank_of }
import /tests/times { at }

fn hit_of(id: Int, score: Int, expires: Int) -> Hit<Int> {
  Hit { id: ItemId(id), score, expires: at(expires), item: Frozen.of(id) }
}

// Offers a hit for each score and expiry time. Their items are 0, 1, 2 and so on.
fn ranking_of(places: Size, offers: [(Int, Int)]) -> Ranking<Int> {
  var ranking = Ranking<Int>.new(places)
  for id, (score, expires) in offers {
    _ = ranking.offer(hit_of(id, score, expires), is_final: true)
  }

  ranking
}

fn Ranking.listed<T: Owned + Copy>(self) -> List<T> { @top().map(hit => hit.item.value) }

test "the higher score comes first, then the later expiry, and then the later arrival" {
  expect ranking_of(3, [(5, 10), (9, 10), (5, 10), (1, 10)]).listed() == [1, 2, 0]
  expect ranking_of(3, [(5, 11), (9, 10), (5, 10), (1, 12)]).listed() == [1, 0, 2]
}

test "a worse hit that lives longer waits for its turn" {
  var ranking = ranking_of(1, [(9, 10), (5, 20)])
  expect ranking.listed() == [0] and ranking.deadlines.listed == at(10)
  _ = ranking.expire(at(10))
  expect ranking.listed() == [1] and ranking.deadlines.listed == at(20)
}

test "a hit is discarded once enough better ones live at least as long" {
  expect ranking_of(2, [(1, 10), (2, 10), (3, 9)]).retained() == 3
  expect ranking_of(2, [(1, 10), (2, 10), (3, 10)]).retained() == 2
  expect ranking_of(2, [(3, 10), (2, 10), (1, 10)]).retained() == 2
}

test "a provisional hit overtakes nothing, but can be overtaken" {
  var ranking = ranking_of(1, [(2, 10)])
  _ = ranking.offer(hit_of(1, 5, 10), is_final: false)
  expect ranking.listed() == [1] and ranking.retained() == 2
  expect ranking.offer(hit_of(2, 1, 10), is_final: false) is none
  expect ranking.retained() == 2
  _ = ranking.offer(hit_of(3, 6, 10), is_final: true)
  expect ranking.listed() == [3] and ranking.retained() == 1
}

test "a provisional hit can be withdrawn, whether it's listed, waiting or discarded" {
  var ranking = ranking_of(1, [(2, 10)])
  listed = hit_of(1, 5, 10)
  waiting = hit_of(2, 4, 5)
  discarded = hit_of(3, 1, 10)
  for hit in [listed, waiting, discarded] { _ = ranking.offer(hit, is_final: false) }
  expect ranking.deadlines == Deadlines { listed: at(10), waiting: at(5) }

  expect ranking.withdraw(rank_of(discarded)) is none and ranking.retained() == 3
  expect ranking.withdraw(rank_of(waiting)) is none and ranking.retained() == 2
  expect ranking.deadlines == Deadlines { listed: at(10) }
  expect ranking.withdraw(rank_of(listed)) is not none and ranking.listed() == [0]
}

test "fewer places discard the hits that can no longer place, and keep those that wait" {
  var ranking = ranking_of(3, [(9, 20), (5, 10), (1, 30)])
  expect ranking.discarded_until() is none and ranking.deadlines.listed == at(10)
  expect ranking.set_places(1, proof_only(at(0))) is not none
  expect ranking.listed() == [0] and ranking.retained() == 2
  expect ranking.discarded_until() == at(10) and ranking.deadlines.listed == at(20)
}

test "more places bring in the hits that wait" {
  var ranking = ranking_of(1, [(9, 10), (5, 20)])
  expect ranking.set_places(3, proof_only(at(0))) is not none and ranking.listed() == [0, 1]
  for places in [3, 4, 2] { expect ranking.set_places(places, proof_only(at(0))) is none }
}

type Small = Int where 0 <= it <= 5
type Step = offer(Small, Small) | wait(Small)

test "it retains exactly the hits that would place if no more came" (
  places: Small,
  steps: List<Step>,
) {
  var ranking = Ranking<Int>.new(places), alive = List<Hit<Int>>(), now = 0
  var replayed = List<Hit<Int>>()
  for id, step in steps {
    match step {
      :offer(score, life) => {
        hit = hit_of(id, score, now + 1 + life)
        if ranking.offer(hit, is_final: true) is some(changes) { changes.replay(edit replayed) }
        alive.push(hit)
      }
      :wait(minutes) => {
        now += minutes
        if ranking.expire(at(now)) is some(changes) { changes.replay(edit replayed) }
        alive.retain(hit => hit.expires > at(now))
      }
    }

    alive.sort_by(hit => (-hit.score, -hit.expires.seconds(), -hit.item.value))
    expect ranking.top() == alive.first_items(places)
    expect replayed == ranking.top()

    var will_place = Set<ItemId>()
    for later in now..=now + 6 {
      left = alive.filter(hit => hit.expires > at(later))
      for hit in left.first_items(places) { will_place.add(hit.id) }
    }

    retained = ranking.candidates.best(steps.size)
    expect retained == alive.filter(hit => will_place.has(hit.id))
    expect ranking.deadlines.listed == retained.map(hit => hit.expires).min()
  }
}
