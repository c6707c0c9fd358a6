// How a call's items, or the passing of time, reach the rankings that they affect, and no others.
part of matcher

// An item, with its score for each query that it matches.
data Scored { id: ItemId, expires: Moment, scores: Map<QueryId, Score> }

fn Scored.rank_in(self, query: QueryId) -> Rank? {
  Rank { score: try @scores.get(query), expires: @expires, id: @id }
}

data Arrival<T: Owned> { scored: Scored, item: Frozen<T>, is_final: Bool }

fn Arrival.hit_in(self, query: QueryId) -> Hit<T>? {
  Rank { score, expires, id } = try @scored.rank_in(query)
  Hit { id, score, expires, item: @item }
}

// What one call takes back, and what it brings.
data Revision<T: Owned> { withdrawn: Scored? = none, arrival: Arrival<T>? = none }

// Returns each query that either item matches, once.
fn Revision.queries(self) -> List<QueryId> {
  claim every query: QueryId { result.has(query) == @reaches(query) }
  claim every j in 0..result.size {
    every i in 0..j { result[i] != result[j] }
  }

  gaining = @arrival?.scored.scores.keys() else []
  withdrawn = @withdrawn else return gaining
  withdrawn.scores.keys() + gaining.filter(query => not withdrawn.scores.has(query))
}

// Returns none if the query's list stays as it was.
fn Revision.apply(self, query: QueryId, edit ranking: Ranking<T>) -> Changes<T>? {
  proved require @fits(query, ranking), @reaches(query)
  claim @turns(query, old ranking, ranking)
  claim is_report_of(result, (old ranking).full_top(), ranking.full_top())

  proof if @withdrawn is some(gone) { absent_item_changes_nothing(ranking.full, gone.id) }
  leaving = @withdrawn?.rank_in(query)
  if @arrival is some(arrival) and arrival.hit_in(query) is some(hit) {
    rank = leaving else return ranking.offer(hit, arrival.is_final)
    return ranking.exchange(rank, hit, arrival.is_final)
  }

  ranking.withdraw(try leaving)
}

// Numbers an item and offers it to the queries. If it's a correction, they give up the old one too.
fn Matcher.take_in(
  edit self,
  take item: T,
  terms: [(Str, Weight)],
  expires: Moment,
  is_final: Bool,
  replaced: ItemId? = none,
) -> (ItemId, List<Update<T>>) {
  proved require if replaced is some(old_id) { @is_provisional(old_id) }
  claim @now == old @now and @has_queries_of(old self)
  claim @items_added == old @items_added + 1 and Int(result.0) == old @items_added
  claim never panics except [next_number, term_index.add_product]
  claim terminates
  claim are_reported(result.1, old @rankings, @rankings) and are_in_order(result.1)
  claim every shared: Frozen<T> {
    if identical(shared.value, old item) {
      @has_taken_in(shared, terms, expires, old self, replaced)
    }
  }

  claim @has_provisional_items_of(old self, replaced, if is_final { none } else { some(expires) })

  var revision = Revision<T> {}
  if replaced is some(old_id) {
    revision.withdrawn = redeem(edit @unconfirmed, @index, old_id)
  }

  id = ItemId(next_number(edit @items_added))

  // `stet prove --thorough` needs this for the callers' claims about panics.
  prove Int(id) == old @items_added
  if expires > @now {
    if not is_final { @unconfirmed.add(id, Receipt(terms, expires)) }
    scored = Scored { id, expires, scores: @index.scores(terms) }
    revision.arrival = Arrival { scored, item: Frozen.of(item), is_final }
  }

  proof if revision.withdrawn is some(gone) { receipt_finds_every_hit(old self, gone) }
  updates = revise_rankings(edit @rankings, edit @expiries, revision)
  proof rankings_follow_revision(old self, revision, @rankings, @unconfirmed)

  // These steps spare a long search, which could fail in an importer with claims.
  prove revision.withdrawn?.id == replaced
  prove every query: QueryId {
    if revision.arrival is some(arrival) and @has(query) and @matches(query, terms) {
      Score.of(@score(query, terms)) is some(score)
        and identical(arrival.hit_in(query), some(Hit { id, score, expires, item: arrival.item }))
    }
  }

  (id, updates)
}

// Returns an update for each list that changed, in order of registration.
fn revise_rankings<T: Owned>(
  edit rankings: Map<QueryId, Ranking<T>>,
  edit expiries: Timetable,
  revision: Revision<T>,
) -> List<Update<T>> {
  proved require is_in_step(expiries, rankings)
  proved require every query: QueryId {
    if revision.reaches(query) { rankings.has(query) }
  }

  proved require every query, ranking in rankings { revision.fits(query, ranking) }
  claim is_in_step(expiries, rankings)
  claim every query: QueryId { rankings.has(query) == (old rankings).has(query) }
  claim every query, ranking in rankings { revision.turns(query, (old rankings)[query], ranking) }
  claim are_reported(result, old rankings, rankings) and are_in_order(result)
  claim never panics
  claim terminates

  var updates = List<Update<T>>()
  queries = revision.queries()
  for at, query in queries {
    invariant is_in_step(expiries, rankings)
    invariant every other, ranking in rankings {
      if queries[..at].has(other) {
        revision.turns(other, (old rankings)[other], ranking)
      } else {
        identical(ranking, (old rankings)[other])
      }
    }

    invariant are_reported(updates, old rankings, rankings)
    invariant every update in updates { queries[..at].has(update.query) }

    proof timetable_has_room(expiries, rankings)
    spec earlier = rankings
    prove revision.reaches(query) and not queries[..at].has(query)
    prove earlier.has(query) and identical(earlier[query], (old rankings)[query])
    report = change_ranking(edit rankings[query], query, edit expiries, (edit ranking) => {
      revision.apply(query, edit ranking)
    })

    proof one_more_is_reported(updates, query, report, old rankings, earlier, rankings)
    if report is some(changed) { updates.push(Update { query, changes: changed }) }
  }

  prove every query, ranking in rankings {
    revision.turns(query, (old rankings)[query], ranking)
  } by {
    unreached_ranking_stays(revision, query, (old rankings)[query])
  }

  updates.sort_by(update => update.query)
  updates
}

fn confirm_in_rankings<T: Owned>(
  edit rankings: Map<QueryId, Ranking<T>>,
  edit expiries: Timetable,
  confirmed: Scored,
) {
  proved require is_in_step(expiries, rankings)
  proved require every query, _ in confirmed.scores { rankings.has(query) }
  proved require every query, ranking in rankings { confirmed.can_settle(query, ranking) }
  claim is_in_step(expiries, rankings)
  claim every query: QueryId { rankings.has(query) == (old rankings).has(query) }
  claim every query, ranking in rankings {
    ranking.has_confirmed((old rankings)[query], confirmed.id)
  }

  claim never panics
  claim terminates

  for query, score in confirmed.scores {
    invariant is_in_step(expiries, rankings)
    invariant every other: QueryId { rankings.has(other) == (old rankings).has(other) }
    invariant every other, ranking in rankings {
      if confirmed.scores.has(other) and not _rest.has(other) {
        ranking.has_confirmed((old rankings)[other], confirmed.id)
      } else {
        identical(ranking, (old rankings)[other])
      }
    }

    proof timetable_has_room(expiries, rankings)
    rank = Rank { score, expires: confirmed.expires, id: confirmed.id }
    change_ranking(edit rankings[query], query, edit expiries, (edit ranking) => {
      ranking.confirm(rank)
    })
  }
}

// Drops the hits that have expired, and visits only the rankings that retain one. Returns an update
// for each list that changed, in order of registration.
fn expire_rankings<T: Owned>(
  edit rankings: Map<QueryId, Ranking<T>>,
  edit expiries: Timetable,
  now: Moment,
) -> List<Update<T>> {
  proved require is_in_step(expiries, rankings)
  claim is_in_step(expiries, rankings)
  claim every query: QueryId { rankings.has(query) == (old rankings).has(query) }
  claim every _, ranking in rankings { ranking.is_current(now) }
  claim every query, ranking in rankings {
    identical(ranking, (old rankings)[query]) or ranking.has_expired((old rankings)[query], now)
  }

  claim are_reported(result, old rankings, rankings) and are_in_order(result)
  claim (result.size > 0) == ((old expiries).listed.first() is some((due, _)) and due <= now)
  claim never panics
  claim terminates

  var updates = List<Update<T>>()
  while expiries.next_due(now) is some(query) {
    decreases rankings.entry_list().count(entry => not entry.value.is_current(now))
    invariant are_reported(updates, old rankings, rankings)
    invariant every update in updates {
      rankings.get(update.query) is some(ranking) and ranking.is_current(now)
    }

    invariant every update in updates {
      (old rankings).get(update.query) is some(ranking)
        and ranking.due() is some(time)
        and time <= now
    }

    invariant updates.size > 0 or every other, ranking in rankings {
      ranking.deadlines.listed == (old rankings)[other].deadlines.listed
    }

    // A ranking is either untouched or finished, so none is reported twice.
    invariant every other, ranking in rankings {
      identical(ranking, (old rankings)[other]) or ranking.has_expired((old rankings)[other], now)
    }

    invariant is_in_step(expiries, rankings)

    proof timetable_has_room(expiries, rankings)
    spec earlier = rankings
    prove earlier.has(query) and not earlier[query].is_current(now)
    report = change_ranking(edit rankings[query], query, edit expiries, (edit ranking) => {
      ranking.expire(now)
    })

    prove rankings[query].is_current(now)
    proof one_more_is_reported(updates, query, report, old rankings, earlier, rankings)
    if report is some(changed) { updates.push(Update { query, changes: changed }) }
  }

  prove if updates.first() is some(update) {
    (old rankings).get(update.query) is some(ranking)
      and ranking.deadlines.listed is some(time)
      and time <= now
      and (old expiries).listed.has(time, update.query)
  }

  prove if updates.size == 0 and (old expiries).listed.first() is some((time, query)) {
    rankings.get(query) is some(ranking) and ranking.deadlines.listed == time and time > now
  }

  updates.sort_by(update => update.query)
  updates
}

// Makes a change to a query's ranking, and moves its entry in the timetable to match. Each caller
// proves this for the change that it passes. With a claim or a step of its own, it would have to be
// proved for any ranking at all.
inline fn change_ranking<T: Owned, Report>(
  edit ranking: Ranking<T>,
  query: QueryId,
  edit expiries: Timetable,
  change: fn(edit Ranking<T>) -> Report,
) -> Report {
  was_due = ranking.deadlines
  report = change(edit ranking)
  expiries.move(query, from: was_due, to: ranking.deadlines)
  report
}

// Uses up a provisional item's receipt, and scores the item again. A query that was registered
// after it arrived gets a score too, but has no hit of that rank.
fn redeem(edit items: Unconfirmed, index: TermIndex, id: ItemId) -> Scored? {
  claim if (old items).receipts.get(id) is some(receipt) {
    result is some(scored) and scored.is_of(id, receipt.given_terms(), receipt.expires, index)
  } else {
    result is none and identical(items, old items)
  }

  claim not items.receipts.has(id) and items.differs_only_in(id, old items)

  receipt = try items.remove(id)
  Scored { id, expires: receipt.expires, scores: index.scores(receipt.given_terms()) }
}

// The claims are written in terms of these definitions.

spec fn Scored.is_of(
  self,
  id: ItemId,
  terms: [(Str, Weight)],
  expires: Moment,
  index: TermIndex,
) -> Bool {
  @id == id
    and @expires == expires
    and (every query: QueryId { @scores.has(query) == index.matches(query, terms) })
    and (every query, score in @scores { score == index.score(query, terms) })
}

// Whether the ranking's hit for this item, if it has one, is provisional and can be found by its
// rank.
spec fn Scored.can_settle<T: Owned>(self, query: QueryId, ranking: Ranking<T>) -> Bool {
  rank = @rank_in(query) else return every hit in ranking.full { hit.id != @id }
  ranking.can_settle(rank)
}

spec fn Revision.reaches(self, query: QueryId) -> Bool {
  (@withdrawn is some(gone) and gone.scores.has(query))
    or (@arrival is some(arrival) and arrival.scored.scores.has(query))
}

spec fn Revision.fits(self, query: QueryId, ranking: Ranking<T>) -> Bool {
  (if @withdrawn is some(gone) { gone.can_settle(query, ranking) })
    and (if @arrival is some(arrival) {
      every hit in ranking.full { hit.id < arrival.scored.id }
    })
}

spec fn Revision.turns(self, query: QueryId, before: Ranking<T>, after: Ranking<T>) -> Bool {
  opaque

  kept = without_withdrawn(before.full, @withdrawn?.id)
  after.places == before.places
    and if @arrival is some(arrival) and arrival.hit_in(query) is some(hit) {
      identical(after.full, with_hit(kept, hit))
        and identical(after.provisional, marked(before.provisional, hit.id, arrival.is_final))
        and every now: Moment {
          if before.is_current(now) and hit.expires > now { after.is_current(now) }
        }
    } else {
      identical(after.full, kept)
        and identical(after.provisional, before.provisional)
        and after.is_as_current_as(before)
    }
}
