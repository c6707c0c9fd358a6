// Shared by the scripts that time calls. It has no main, so it isn't run itself.

// Returns the shortest time of several rounds, so that a busy machine doesn't fail a test.
pub fn best_of<E>(rounds: Size, time_round: fn() -> Duration fails E) -> Duration fails E {
  require rounds > 0

  var best = time_round()
  for _ in 1..rounds { best = min(best, time_round()) }
  best
}
