// When each query's list next loses a hit, so that advancing the clock visits only those that do.
import sorted { SortedMap }
import ./term_index { QueryId }

pub type Schedule { entries: SortedMap<(Moment, QueryId), ()> }
  claim @entries.is_valid()

pub fn Schedule.new() -> Schedule {
  claim every time: Moment {
    every query: QueryId { not result.has(time, query) }
  }

  Schedule { entries: SortedMap.new() }
}

// Returns the earliest entry.
pub fn Schedule.first(self) -> (Moment, QueryId)? {
  claim if result is some((time, query)) { @has(time, query) }
  claim every time: Moment {
    every query: QueryId {
      if @has(time, query) { result is some((earliest, _)) and earliest <= time }
    }
  }

  (try @entries.first()).key
}

// Moves a query's entry. A query that has no time has no entry.
pub fn Schedule.move(edit self, query: QueryId, from: Moment?, to: Moment?) {
  claim every time: Moment {
    every other: QueryId {
      if other != query or from == to {
        @has(time, other) == (old self).has(time, other)
      } else {
        @has(time, other) == (to == time or (from != time and (old self).has(time, other)))
      }
    }
  }

  if from == to { return }
  if from is some(time) { _ = @entries.remove((time, query)) }
  if to is some(time) { _ = @entries.put((time, query), ()) }
}

pub spec fn Schedule.has(self, time: Moment, query: QueryId) -> Bool {
  any entry in @entries.entries() { entry.key == (time, query) }
}
