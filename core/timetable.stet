// When each query next loses a hit, so that advancing the clock visits only those that do.
import ./schedule { Schedule }
import ./term_index { QueryId }

pub data Deadlines {
  // When a hit in the query's list first expires.
  listed: Moment? = none,

  // When one that waits below the list does, if that's sooner. It never is while the list is all
  // final, so a caller who has no provisional items doesn't pay for a second schedule.
  waiting: Moment? = none,
}

pub type Timetable {
  pub readonly listed: Schedule<QueryId> = Schedule.new(),
  pub readonly waiting: Schedule<QueryId> = Schedule.new(),
}

pub fn Timetable.new() -> Timetable {
  claim every query: QueryId { result.has(query, Deadlines {}) }

  Timetable {}
}

// Returns a query that has a deadline at or before `now`.
pub fn Timetable.next_due(self, now: Moment) -> QueryId? {
  claim every query: QueryId {
    every deadlines: Deadlines {
      if @has(query, deadlines) and (result is none or result == query) {
        deadlines.are_after(now) == (result is none)
      }
    }
  }

  @listed.next_due(now) else @waiting.next_due(now)
}

internal fn Timetable.move(edit self, query: QueryId, from: Deadlines, to: Deadlines) {
  proved require @has(query, from), @has_room()
  claim @has(query, to)
  claim every other: QueryId {
    every time: Moment {
      if other != query {
        @listed.has(time, other) == (old @listed).has(time, other)
          and @waiting.has(time, other) == (old @waiting).has(time, other)
      }
    }
  }

  @listed.move(query, from.listed, to.listed)
  @waiting.move(query, from.waiting, to.waiting)
}

// The claims are written in terms of these definitions.

pub spec fn Deadlines.are_after(self, now: Moment) -> Bool {
  (if @listed is some(time) { time > now }) and (if @waiting is some(time) { time > now })
}

pub spec fn Timetable.has_room(self) -> Bool {
  @listed.size() < Size.max_items() and @waiting.size() < Size.max_items()
}

// Whether the query has an entry for each of these deadlines, and no other.
pub spec fn Timetable.has(self, query: QueryId, deadlines: Deadlines) -> Bool {
  every time: Moment {
    @listed.has(time, query) == (deadlines.listed == time)
      and @waiting.has(time, query) == (deadlines.waiting == time)
  }
}
