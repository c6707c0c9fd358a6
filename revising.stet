// How a call's items reach the queries that they match, and no others.
part of bestrecent

// An item, with its score for each query that it matches.
data Scored { id: ItemId, expires: Moment, scores: Map<QueryId, Score> }

fn Scored.rank_in(self, query: QueryId) -> Rank? { (try @scores.get(query), @expires, @id) }

data Arrival<T: Owned> { scored: Scored, item: Frozen<T>, is_final: Bool }

fn Arrival.hit_in(self, query: QueryId) -> Hit<T>? {
  (score, expires, id) = try @scored.rank_in(query)
  Hit { id, score, expires, item: @item }
}

// What one call takes back, and what it brings.
data Revision<T: Owned> { withdrawn: Scored? = none, arrival: Arrival<T>? = none }

// Returns each query that either item matches, once.
fn Revision.queries(self) -> List<QueryId> {
  gaining = @arrival?.scored.scores.keys() else []
  withdrawn = @withdrawn else return gaining
  withdrawn.scores.keys() + gaining.filter(query => not withdrawn.scores.has(query))
}

// Returns none if the query's list stays as it was.
fn Revision.apply(self, query: QueryId, edit list: Ranking<T>) -> Changes<T>? {
  leaving = @withdrawn?.rank_in(query)
  if @arrival is some(arrival) and arrival.hit_in(query) is some(hit) {
    rank = leaving else return list.offer(hit, arrival.is_final)
    return list.exchange(rank, hit, arrival.is_final)
  }

  list.withdraw(try leaving)
}

// Returns an update for each list that changed, in order of registration.
fn revise_lists<T: Owned>(
  edit rankings: Map<QueryId, Ranking<T>>,
  edit expiries: Timetable,
  revision: Revision<T>,
) -> List<Update<T>> {
  var updates = List<Update<T>>()
  for query in revision.queries() {
    edit list = rankings[query]
    was_due = list.deadlines
    report = revision.apply(query, edit list)
    expiries.move(query, from: was_due, to: list.deadlines)
    if report is some(changed) { updates.push(Update { query, changes: changed }) }
  }

  updates.sort_by(update => update.query)
  updates
}

fn confirm_in_lists<T: Owned>(
  edit rankings: Map<QueryId, Ranking<T>>,
  edit expiries: Timetable,
  confirmed: Scored,
) {
  for query, score in confirmed.scores {
    edit list = rankings[query]
    was_due = list.deadlines
    list.confirm((score, confirmed.expires, confirmed.id))
    expiries.move(query, from: was_due, to: list.deadlines)
  }
}

// Uses up a provisional item's receipt, and scores the item again. A query that was registered
// after it arrived gets a score too, but has no hit of that rank.
fn redeem(edit items: Unconfirmed, index: TermIndex, id: ItemId) -> Scored? {
  receipt = try items.remove(id)
  Scored { id, expires: receipt.expires, scores: index.scores(receipt.borrowed_terms()) }
}
