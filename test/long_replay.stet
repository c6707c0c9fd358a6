// Checks that `replay` stays quick when every hit of a long list exits, moves or enters.
import bestrecent { Changes, Entry, Exit, Hit, ItemId, Move }
import ./timing { best_of }

const few = 1_000
const many = 40_000

// Searching or shifting the list for each change makes a hit about 40 times as slow with many as
// with few.
const allowed_slowdown = 12

fn hit_of(id: Int) -> Hit<Int> {
  Hit { id: ItemId(id), score: -id, expires: Moment.epoch(), item: Frozen.of(id) }
}

// The first `leaving` hits exit, the others move up, and new ones fill the list.
fn time_replay(size: Size, leaving: Size) -> Duration {
  staying = size - leaving
  changes = Changes<Int> {
    exits: List.filled_by(leaving, n => Exit { id: ItemId(n), from: n }),
    moves: List.filled_by(staying, n => Move { id: ItemId(leaving + n), from: leaving + n, to: n }),
    entries: List.filled_by(leaving, n => Entry { hit: hit_of(size + n), to: staying + n }),
  }

  best_of(20, () => {
    var list = List.filled_by(size, n => hit_of(n))
    start = Clock.monotonic()
    changes.replay(edit list)
    time = Clock.monotonic() - start
    if list != List.filled_by(size, n => hit_of(leaving + n)) { panic("the list is wrong") }
    time
  })
}

fn main() -> u8 {
  var failures = 0
  for percent in [100, 50, 1] {
    short = time_replay(few, leaving: few * percent / 100)
    long = time_replay(many, leaving: many * percent / 100)
    Console.print("{percent}% replaced: {short} for {few} hits, and {long} for {many}")
    if long > short * (many / few) * allowed_slowdown { failures += 1 }
  }

  if failures == 0 { 0 } else { 1 }
}
