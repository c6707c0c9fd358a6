// Ids in order of when they're due, so that advancing the clock visits only those that are.
import sorted { SortedMap }

pub type Schedule<Id: Key + Ordered + Plain> { entries: SortedMap<(Moment, Id), ()> }
  claim @entries.is_valid()

pub fn Schedule.new() -> Schedule<Id> {
  claim every time: Moment {
    every id: Id { not result.has(time, id) }
  }

  Schedule { entries: SortedMap.new() }
}

pub fn Schedule.size(self) -> Size { @entries.size }

// Returns the earliest entry.
pub fn Schedule.first(self) -> (Moment, Id)? {
  claim if result is some((time, id)) { @has(time, id) }
  claim every time: Moment {
    every id: Id {
      if @has(time, id) { result is some((earliest, _)) and earliest <= time }
    }
  }

  (try @entries.first()).key
}

// Returns the earliest id, if it's due at or before `now`.
pub fn Schedule.next_due(self, now: Moment) -> Id? {
  (time, id) = try @first()
  if time <= now { id } else { none }
}

// Moves an id's entry. An id that has no time has no entry.
pub fn Schedule.move(edit self, id: Id, from: Moment?, to: Moment?) {
  require @size() < Size.max_items()  // That's all that a SortedMap can hold.
  claim every time: Moment {
    every other: Id {
      if other != id or from == to {
        @has(time, other) == (old self).has(time, other)
      } else {
        @has(time, other) == (to == time or (from != time and (old self).has(time, other)))
      }
    }
  }

  if from == to { return }
  if from is some(time) { _ = @entries.remove((time, id)) }
  if to is some(time) { _ = @entries.put((time, id), ()) }
}

pub spec fn Schedule.has(self, time: Moment, id: Id) -> Bool {
  any entry in @entries.entries() { entry.key == (time, id) }
}

// A schedule can't fill up, since it has at most one entry for each id.
pub proof fn is_no_larger_than<Id: Key + Ordered + Plain>(schedule: Schedule<Id>, ids: [Id]) {
  require every id: Id {
    every time: Moment {
      if schedule.has(time, id) {
        ids.has(id) and every other: Moment {
          if schedule.has(other, id) { other == time }
        }
      }
    }
  }

  claim schedule.size() <= ids.size

  entries = schedule.entries.entries()
  prove every entry in entries { schedule.has(entry.key.0, entry.key.1) }
  pigeonhole(entries, entry => entry.key.1, ids)
}
