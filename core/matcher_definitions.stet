// A Matcher's claims are written in terms of these definitions.
part of matcher

pub spec fn Matcher.has(self, query: QueryId) -> Bool { @rankings.has(query) }

pub spec fn Matcher.places(self, query: QueryId) -> Size { @rankings.get(query)?.places else 0 }

// Whether the query is registered, and either isn't growing or has outlasted all that it discarded.
pub spec fn Matcher.can_have_places(self, query: QueryId, places: Size) -> Bool {
  ranking = @rankings.get(query) else return false
  places <= ranking.places or if ranking.discarded_until() is some(time) { time <= @now }
}

// Whether the query has just these terms, with these weights.
pub spec fn Matcher.has_terms(self, query: QueryId, terms: [(Str, Weight)]) -> Bool {
  @index.has_terms(query, terms)
}

// Whether an item with these terms shares one with the query.
pub spec fn Matcher.matches(self, query: QueryId, terms: [(Str, Weight)]) -> Bool {
  @index.matches(query, terms)
}

// What an item with these terms scores for the query.
pub spec fn Matcher.score(self, query: QueryId, terms: [(Str, Weight)]) -> Int {
  @index.score(query, terms)
}

// When the item expires, or none if it can't be withdrawn, corrected or confirmed.
pub spec fn Matcher.provisional_until(self, id: ItemId) -> Moment? {
  @unconfirmed.receipts.get(id)?.expires
}

pub spec fn Matcher.is_provisional(self, id: ItemId) -> Bool { @provisional_until(id) is not none }

pub spec fn Matcher.provisional_ids(self) -> SpecSet<ItemId> {
  claim every id: ItemId { result.has(id) == @is_provisional(id) }

  SpecSet.of(SpecMap.of(@unconfirmed.receipts).keys())
}

// Whether the same items are provisional as before, less the one that was settled. With
// `new_until`, so is the next item to be numbered, unless that time has come.
pub spec fn Matcher.has_provisional_items_of(
  self,
  earlier: Matcher<T>,
  settled: ItemId?,
  new_until: Moment?,
) -> Bool {
  every id: ItemId {
    if Int(id) == earlier.items_added and new_until is some(time) and time > @now {
      @provisional_until(id) == time
    } else if settled == id {
      not @is_provisional(id)
    } else {
      @provisional_until(id) == earlier.provisional_until(id)
    }
  }
}

// Every unexpired hit since the query was registered, best first, whether or not it was retained.
// It leaves out those that were withdrawn or replaced.
pub spec fn Matcher.full_ranking(self, query: QueryId) -> [Hit<T>] {
  if @rankings.get(query) is some(ranking) { unexpired(ranking.full, @now) } else { [] }
}

// What the query's list should be.
pub spec fn Matcher.full_top(self, query: QueryId) -> [Hit<T>] {
  @full_ranking(query)[..min(@places(query), @full_ranking(query).size)]
}

// Whether an arrival joined the full ranking of each query that shares a term with it, and no
// other, and any item that it replaced has left them all.
pub spec fn Matcher.has_taken_in(
  self,
  item: Frozen<T>,
  terms: [(Str, Weight)],
  expires: Moment,
  earlier: Matcher<T>,
  replaced: ItemId?,
) -> Bool {
  id = ItemId(earlier.items_added)
  every query: QueryId {
    kept = without_withdrawn(earlier.full_ranking(query), replaced)
    if @has(query) and expires > @now and @matches(query, terms) {
      Score.of(@score(query, terms)) is some(score)
        and identical(@full_ranking(query), with_hit(kept, Hit { id, score, expires, item }))
    } else {
      identical(@full_ranking(query), kept)
    }
  }
}

spec fn without_withdrawn<T: Owned>(ranked: [Hit<T>], withdrawn: ItemId?) -> [Hit<T>] {
  if withdrawn is some(id) { without_item(ranked, id) } else { ranked }
}

pub spec fn Matcher.has_queries_of(self, earlier: Matcher<T>) -> Bool {
  identical(@index, earlier.index) and every query: QueryId {
    @has(query) == earlier.has(query) and @places(query) == earlier.places(query)
  }
}

pub spec fn Matcher.differs_only_in(self, query: QueryId, earlier: Matcher<T>) -> Bool {
  @now == earlier.now
    and @items_added == earlier.items_added
    and identical(@unconfirmed, earlier.unconfirmed)
    and @index.differs_only_in(query, earlier.index)
    and every other: QueryId {
      other == query or identical(@rankings.get(other), earlier.rankings.get(other))
    }
}

// Whether each list that changed has one update, which has exactly its changes, and no other list
// has any.
spec fn are_reported<T: Owned>(
  updates: [Update<T>],
  before: Map<QueryId, Ranking<T>>,
  after: Map<QueryId, Ranking<T>>,
) -> Bool {
  (every update in updates {
    before.has(update.query)
      and after.has(update.query)
      and update.changes.describe(before[update.query].full_top(), after[update.query].full_top())
      and not update.changes.are_empty()
  })
    and (every query, ranking in after {
      (before.has(query) and identical(ranking.full_top(), before[query].full_top()))
        or any update in updates { update.query == query }
    })
    and (every j in 0..updates.size {
      every i in 0..j { updates[i].query != updates[j].query }
    })
}

// Whether the updates are in the order that their queries were registered.
spec fn are_in_order<T: Owned>(updates: [Update<T>]) -> Bool {
  every j in 0..updates.size {
    every i in 0..j { updates[i].query < updates[j].query }
  }
}

// Whether the timetable has each ranking's deadlines, and nothing else.
spec fn is_in_step<T: Owned>(expiries: Timetable, rankings: Map<QueryId, Ranking<T>>) -> Bool {
  every query: QueryId {
    expiries.has(query, rankings.get(query)?.deadlines else Deadlines {})
  }
}

// Whether just the ranking's provisional hits have receipts, until they expire, and scoring a
// receipt again gives its hit's rank.
spec fn has_receipts<T: Owned>(
  query: QueryId,
  ranking: Ranking<T>,
  items: Unconfirmed,
  index: TermIndex,
  now: Moment,
) -> Bool {
  every hit in ranking.full {
    if items.receipts.get(hit.id) is some(receipt) {
      ranking.provisional.has(hit.id)
        and hit.expires == receipt.expires
        and index.matches(query, receipt.given_terms())
        and hit.score == index.score(query, receipt.given_terms())
    } else {
      hit.expires <= now or not ranking.provisional.has(hit.id)
    }
  }
}
