import ./term_index { QueryId }

test "the earliest entry comes first, and an entry can be moved or removed" {
  soon = Moment.from_seconds(1)
  later = Moment.from_seconds(2)
  var schedule = Schedule<QueryId>.new()
  schedule.move(QueryId(0), from: none, to: later)
  schedule.move(QueryId(1), from: none, to: soon)
  expect schedule.first() == (soon, QueryId(1))
  expect schedule.next_due(soon) == QueryId(1) and schedule.next_due(soon - 1us) is none
  schedule.move(QueryId(1), from: soon, to: later)
  schedule.move(QueryId(0), from: later, to: none)
  expect schedule.first() == (later, QueryId(1))
  schedule.move(QueryId(1), from: later, to: none)
  expect schedule.first() is none
}
