// When each query's list next loses a hit, so that advancing the clock visits only those that do.
import sorted { SortedMap }
import ./term_index { QueryId }

pub type Schedule { entries: SortedMap<(Moment, QueryId), ()> }
  claim @entries.is_valid()

pub fn Schedule.new() -> Schedule {
  claim every time: Moment {
    every query: QueryId { not result.has(time, query) }
  }

  Schedule { entries: SortedMap.new() }
}

pub fn Schedule.size(self) -> Size { @entries.size }

// Returns the earliest entry.
pub fn Schedule.first(self) -> (Moment, QueryId)? {
  claim if result is some((time, query)) { @has(time, query) }
  claim every time: Moment {
    every query: QueryId {
      if @has(time, query) { result is some((earliest, _)) and earliest <= time }
    }
  }

  (try @entries.first()).key
}

// Moves a query's entry. A query that has no time has no entry.
pub fn Schedule.move(edit self, query: QueryId, from: Moment?, to: Moment?) {
  require @size() < Size.max_items()  // That's all that a SortedMap can hold.
  claim every time: Moment {
    every other: QueryId {
      if other != query or from == to {
        @has(time, other) == (old self).has(time, other)
      } else {
        @has(time, other) == (to == time or (from != time and (old self).has(time, other)))
      }
    }
  }

  if from == to { return }
  if from is some(time) { _ = @entries.remove((time, query)) }
  if to is some(time) { _ = @entries.put((time, query), ()) }
}

pub spec fn Schedule.has(self, time: Moment, query: QueryId) -> Bool {
  any entry in @entries.entries() { entry.key == (time, query) }
}

// A schedule can't fill up, since it has at most one entry for each query.
pub proof fn is_no_larger_than(schedule: Schedule, queries: [QueryId]) {
  require every query: QueryId {
    every time: Moment {
      if schedule.has(time, query) {
        queries.has(query) and every other: Moment {
          if schedule.has(other, query) { other == time }
        }
      }
    }
  }

  claim schedule.size() <= queries.size

  entries = schedule.entries.entries()
  prove every entry in entries { schedule.has(entry.key.0, entry.key.1) }
  pigeonhole(entries, entry => entry.key.1, queries)
}
