// Why a Matcher's rankings, its timetable and its receipts stay in step.
part of matcher

proof fn listed_hits_are_scheduled<T: Owned>(matcher: Matcher<T>, query: QueryId) {
  claim every hit in matcher.full_top(query) {
    matcher.rankings.get(query) is some(ranking)
      and ranking.due() is some(time)
      and time <= hit.expires
      and matcher.expiries.listed.has(time, query)
  }

  rankings_are_current(matcher)
}

proof fn rankings_are_current<T: Owned>(matcher: Matcher<T>) {
  claim every query, ranking in matcher.rankings {
    identical(matcher.full_top(query), ranking.full_top())
  } by {
    stale_hits_do_not_matter(ranking, matcher.now)
  }
}

proof fn one_more_is_reported<T: Owned>(
  updates: [Update<T>],
  query: QueryId,
  report: Changes<T>?,
  before: Map<QueryId, Ranking<T>>,
  earlier: Map<QueryId, Ranking<T>>,
  after: Map<QueryId, Ranking<T>>,
) {
  require are_reported(updates, before, earlier), every other in updates { other.query != query }
  require before.has(query), after.has(query)
  require is_report_of(report, before[query].full_top(), after[query].full_top())
  require every other: QueryId {
    other == query or identical(after.get(other), earlier.get(other))
  }

  claim if report is some(changed) {
    are_reported(updates + [Update { query, changes: changed }], before, after)
  } else {
    are_reported(updates, before, after)
  }
}

proof fn timetable_has_room<T: Owned>(expiries: Timetable, rankings: Map<QueryId, Ranking<T>>) {
  require is_in_step(expiries, rankings)
  claim expiries.has_room()

  schedule.is_no_larger_than(expiries.listed, SpecMap.of(rankings).keys())
  schedule.is_no_larger_than(expiries.waiting, SpecMap.of(rankings).keys())
}

proof fn absent_item_changes_nothing<T: Owned>(ranked: [Hit<T>], id: ItemId) {
  claim if every hit in ranked { hit.id != id } { identical(without_item(ranked, id), ranked) }
}

proof fn unreached_ranking_stays<T: Owned>(
  revision: Revision<T>,
  query: QueryId,
  ranking: Ranking<T>,
) {
  require revision.fits(query, ranking)
  claim revision.reaches(query) or revision.turns(query, ranking, ranking)
}

proof fn other_queries_keep_receipts<T: Owned>(
  matcher: Matcher<T>,
  index: TermIndex,
  changed: QueryId,
) {
  require index.differs_only_in(changed, matcher.index)
  claim every query, ranking in matcher.rankings {
    if query != changed {
      has_receipts(query, ranking, matcher.unconfirmed, index, matcher.now)
    }
  } by {
    prove every _, receipt in matcher.unconfirmed.receipts {
      index.matches(query, receipt.given_terms())
          == matcher.index.matches(query, receipt.given_terms())
        and index.score(query, receipt.given_terms())
          == matcher.index.score(query, receipt.given_terms())
    }
  }
}

proof fn ranking_follows_expiry<T: Owned>(
  matcher: Matcher<T>,
  query: QueryId,
  ranking: Ranking<T>,
  items: Unconfirmed,
  now: Moment,
) {
  require matcher.has(query), now >= matcher.now, items.has_expired(matcher.unconfirmed, now)
  require identical(ranking, matcher.rankings[query])
    or ranking.has_expired(matcher.rankings[query], now)
  claim has_receipts(query, ranking, items, matcher.index, now)
  claim every hit in ranking.full { Int(hit.id) < matcher.items_added }

  prove has_receipts(
    query,
    matcher.rankings[query],
    matcher.unconfirmed,
    matcher.index,
    matcher.now,
  )
}

proof fn receipt_finds_every_hit<T: Owned>(matcher: Matcher<T>, scored: Scored) {
  require matcher.unconfirmed.receipts.get(scored.id) is some(receipt)
    and scored.is_of(scored.id, receipt.given_terms(), receipt.expires, matcher.index)
  claim every query, _ in scored.scores { matcher.rankings.has(query) }
  claim every query, ranking in matcher.rankings { scored.can_settle(query, ranking) }
}

proof fn rankings_know_what_is_provisional<T: Owned>(matcher: Matcher<T>, query: QueryId) {
  spec alive = matcher.full_ranking(query)
  spec places = matcher.places(query)

  require matcher.has(query)

  claim identical(
    contenders(alive, places, matcher.provisional_ids()),
    contenders(alive, places, matcher.rankings[query].provisional),
  )

  stale_hits_do_not_matter(matcher.rankings[query], matcher.now)
  contenders_ignore_other_ids(
    alive,
    places,
    matcher.provisional_ids(),
    matcher.rankings[query].provisional,
  )
}

// Whether these are the matcher's receipts once it has made the revision.
spec fn Revision.leaves(self, matcher: Matcher<T>, items: Unconfirmed) -> Bool {
  (every id: ItemId {
    if @withdrawn?.id == id {
      not items.receipts.has(id)
    } else {
      @arrival?.scored.id == id
        or identical(items.receipts.get(id), matcher.unconfirmed.receipts.get(id))
    }
  })
    and if @arrival is some(arrival) {
      scored = arrival.scored
      Int(scored.id) == matcher.items_added
        and scored.expires > matcher.now
        and items.receipts.has(scored.id) != arrival.is_final
        and if items.receipts.get(scored.id) is some(receipt) {
          scored.is_of(scored.id, receipt.given_terms(), receipt.expires, matcher.index)
        }
    }
}

// Whether the query's ranking is as a Matcher needs it to be after the revision.
spec fn Revision.is_followed_by(
  self,
  matcher: Matcher<T>,
  query: QueryId,
  ranking: Ranking<T>,
  items: Unconfirmed,
) -> Bool {
  kept = without_withdrawn(matcher.full_ranking(query), @withdrawn?.id)
  ranking.places == matcher.places(query)
    and ranking.is_current(matcher.now)
    and has_receipts(query, ranking, items, matcher.index, matcher.now)
    and (every hit in ranking.full {
      Int(hit.id) < matcher.items_added + Int(@arrival is not none)
    })
    and if @arrival is some(arrival) and arrival.hit_in(query) is some(hit) {
      identical(unexpired(ranking.full, matcher.now), with_hit(kept, hit))
    } else {
      identical(unexpired(ranking.full, matcher.now), kept)
    }
}

proof fn ranking_follows_revision<T: Owned>(
  matcher: Matcher<T>,
  revision: Revision<T>,
  query: QueryId,
  ranking: Ranking<T>,
  items: Unconfirmed,
) {
  require matcher.has(query), revision.turns(query, matcher.rankings[query], ranking)
  require revision.leaves(matcher, items)
  claim revision.is_followed_by(matcher, query, ranking, items)

  earlier = matcher.rankings[query]
  kept = without_withdrawn(earlier.full, revision.withdrawn?.id)
  prove has_receipts(query, earlier, matcher.unconfirmed, matcher.index, matcher.now)
  prove every hit in kept { Int(hit.id) < matcher.items_added }
  prove every hit in kept {
    ranking.provisional.has(hit.id) == earlier.provisional.has(hit.id)
  }

  prove every hit in kept {
    identical(items.receipts.get(hit.id), matcher.unconfirmed.receipts.get(hit.id))
  }

  if revision.arrival is some(arrival) and arrival.hit_in(query) is some(hit) {
    prove identical(ranking.full, with_hit(kept, hit))
    prove ranking.provisional.has(hit.id) != arrival.is_final
    prove if items.receipts.get(hit.id) is some(receipt) {
      matcher.index.matches(query, receipt.given_terms())
        and hit.score == matcher.index.score(query, receipt.given_terms())
    }

    prove every other in ranking.full {
      identical(other, hit) or any known in earlier.full { identical(known, other) }
    }

    prove has_receipts(query, ranking, items, matcher.index, matcher.now)
  } else {
    prove identical(ranking.full, kept)
    prove has_receipts(query, ranking, items, matcher.index, matcher.now)
  }

  prove identical(
    unexpired(kept, matcher.now),
    without_withdrawn(matcher.full_ranking(query), revision.withdrawn?.id),
  )
}

proof fn rankings_follow_revision<T: Owned>(
  matcher: Matcher<T>,
  revision: Revision<T>,
  rankings: Map<QueryId, Ranking<T>>,
  items: Unconfirmed,
) {
  require every query, ranking in rankings {
    matcher.has(query) and revision.turns(query, matcher.rankings[query], ranking)
  }

  require revision.leaves(matcher, items)
  claim every query, ranking in rankings {
    revision.is_followed_by(matcher, query, ranking, items)
  } by {
    ranking_follows_revision(matcher, revision, query, ranking, items)
  }
}
