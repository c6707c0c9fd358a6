// Finds the queries that share a term with an item, and scores the item for each of them.
import ./hits { Score }

// Queries are numbered in their order of registration.
pub type QueryId = distinct Int

pub type Weight = i32

// The two maps hold the same pairs of a term and a query. A weight is an Int here, since those of a
// term that a query repeats are added up.
pub type TermIndex {
  weights_by_term: Map<Text, Map<QueryId, Int>> = Map(),
  terms_by_query: Map<QueryId, Set<Text>> = Map(),
}

pub fn TermIndex.new() -> TermIndex { TermIndex {} }

pub fn TermIndex.add(edit self, query: QueryId, terms: [(Str, Weight)]) {
  for (term, weight) in terms {
    @weights_by_term.get_or_insert(term, Map()).get_or_insert(query, 0) += weight
    @terms_by_query.get_or_insert(query, Set()).add(term)
  }
}

pub fn TermIndex.remove(edit self, query: QueryId) {
  terms = @terms_by_query.swap_remove(query) else return
  for term in terms {
    edit weights = @weights_by_term[term]
    weights.swap_remove(query)
    if weights.is_empty() { @weights_by_term.swap_remove(term) }
  }
}

// Returns an item's score for each query that shares a term with it. No other query is visited.
pub fn TermIndex.scores(self, terms: [(Str, Weight)]) -> Map<QueryId, Score> {
  var scores = Map<QueryId, Score>()
  for (term, item_weight) in terms {
    weights = @weights_by_term.get(term) else continue
    for query, query_weight in weights {
      scores.get_or_insert(query, 0) += Score(query_weight) * Score(item_weight)
    }
  }

  scores
}
