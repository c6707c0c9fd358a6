// Finds the queries that share a term with an item, and scores the item for each of them.
import ./hits { Score }

// Queries are numbered in their order of registration.
pub type QueryId = distinct Int

pub type Weight = i32

// The queries that have one term.
type Postings {
  // A weight is an Int here, since those of a term that a query repeats are added up.
  weights: Map<QueryId, Int> = Map(),

  // How many have left since the map last gave back its spare room.
  removals: Size = 0,
}

// A Map keeps its room when entries leave it. Shrinking it visits those that stay, so that waits
// until more than that many have left.
fn Postings.remove(edit self, query: QueryId) {
  @weights.swap_remove(query)
  if @removals < @weights.size {
    @removals += 1
  } else {
    @weights.shrink_to_fit()
    @removals = 0
  }
}

// The two maps hold the same pairs of a term and a query.
pub type TermIndex {
  postings_by_term: Map<Text, Postings> = Map(),
  terms_by_query: Map<QueryId, Set<Text>> = Map(),
}
  claim every query: QueryId {
    every term: Text {
      @has(query, term) == (@terms_by_query.get(query) is some(terms) and terms.has(term))
    }
  }
  // A query that's removed leaves nothing behind.
  claim every _, postings in @postings_by_term { postings.weights.size > 0 }
  claim every _, terms in @terms_by_query { terms.size > 0 }

pub fn TermIndex.new() -> TermIndex {
  claim every query: QueryId { result.lacks(query) }

  TermIndex {}
}

internal fn TermIndex.add(edit self, query: QueryId, terms: [(Str, Weight)]) {
  proved require @lacks(query)
  claim @has_terms(query, terms)
  claim @differs_only_in(query, old self)

  for at, (term, weight) in terms {
    invariant @has_terms(query, terms[..at])
    invariant @differs_only_in(query, old self)

    edit postings = @postings_by_term.get_or_insert(term, Postings {})
    add_weight(edit postings.weights.get_or_insert(query, 0), weight)
    @terms_by_query.get_or_insert(query, Set()).add(term)
  }
}

pub fn TermIndex.remove(edit self, query: QueryId) {
  claim @lacks(query)
  claim @differs_only_in(query, old self)

  terms = @terms_by_query.swap_remove(query) else return
  for term in terms {
    invariant every other: Text { @has(query, other) == _rest.has(other) }
    invariant @differs_only_in(query, old self)

    edit postings = @postings_by_term[term]
    postings.remove(query)
    if postings.weights.is_empty() { @postings_by_term.swap_remove(term) }
  }
}

// Returns an item's score for each query that shares a term with it. No other query is visited.
pub fn TermIndex.scores(self, terms: [(Str, Weight)]) -> Map<QueryId, Score> {
  claim every query: QueryId { result.has(query) == @matches(query, terms) }
  claim every query, score in result { score == @score(query, terms) }
  claim add_product.calls.size == @shared_terms(terms)

  var scores = Map<QueryId, Score>()
  for at, (term, item_weight) in terms {
    invariant add_product.calls.size == @shared_terms(terms[..at])
    invariant every other: QueryId { scores.has(other) == @matches(other, terms[..at]) }
    invariant every other: QueryId { (scores.get(other) else 0) == @score(other, terms[..at]) }

    prove @shared_terms(terms[..=at]) <= @shared_terms(terms)
    postings = @postings_by_term.get(term) else continue
    weights = postings.weights
    for query, query_weight in weights {
      invariant add_product.calls.size + _rest.size() == @shared_terms(terms[..=at])
      invariant every other: QueryId {
        scores.has(other)
          == (@matches(other, terms[..at]) or (weights.has(other) and not _rest.has(other)))
      }

      invariant every other: QueryId {
        (scores.get(other) else 0)
          == @score(other, terms[..at])
            + if _rest.has(other) { 0 } else { @weight(other, term) * item_weight }
      }

      add_product(edit scores.get_or_insert(query, 0), query_weight, item_weight)
    }
  }

  scores
}

// These two sums can overflow only if a query or an item is given more than 2^32 terms. They stand
// alone so that the claims about panics can allow just that.
pub fn add_weight(edit total: Int, weight: Weight) { total += weight }

pub fn add_product(edit score: Score, query_weight: Int, item_weight: Weight) {
  score += Score(query_weight) * Score(item_weight)
}

// The claims are written in terms of these definitions.

pub spec fn TermIndex.has(self, query: QueryId, term: Str) -> Bool {
  @postings_by_term.get(term) is some(postings) and postings.weights.has(query)
}

pub spec fn TermIndex.weight(self, query: QueryId, term: Str) -> Int {
  if @postings_by_term.get(term) is some(postings) { postings.weights.get(query) else 0 } else { 0 }
}

// Whether the query has just these terms, each with the total of the weights given for it.
pub spec fn TermIndex.has_terms(self, query: QueryId, terms: [(Str, Weight)]) -> Bool {
  every term: Text {
    @has(query, term) == terms.any(((given, _)) => given == term)
      and @weight(query, term)
        == terms.sum(((given, weight)) => if given == term { Int(weight) } else { 0 })
  }
}

pub spec fn TermIndex.lacks(self, query: QueryId) -> Bool {
  every term: Text { not @has(query, term) }
}

// Whether an item with these terms shares one with the query.
pub spec fn TermIndex.matches(self, query: QueryId, terms: [(Str, Weight)]) -> Bool {
  terms.any(((term, _)) => @has(query, term))
}

pub spec fn TermIndex.score(self, query: QueryId, terms: [(Str, Weight)]) -> Int {
  terms.sum(((term, item_weight)) => @weight(query, term) * item_weight)
}

// Counts each of an item's terms once for each query that has it.
pub spec fn TermIndex.shared_terms(self, terms: [(Str, Weight)]) -> Int {
  terms.sum(((term, _)) => @postings_by_term.get(term)?.weights.size else 0)
}

// Whether the query has the same terms in both indexes, with the same weights.
pub spec fn TermIndex.agrees_on(self, query: QueryId, earlier: TermIndex) -> Bool {
  every term: Text {
    @has(query, term) == earlier.has(query, term)
      and @weight(query, term) == earlier.weight(query, term)
  }
}

pub spec fn TermIndex.differs_only_in(self, query: QueryId, earlier: TermIndex) -> Bool {
  every other: QueryId { other == query or @agrees_on(other, earlier) }
}
