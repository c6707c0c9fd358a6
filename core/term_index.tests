const first = QueryId(0)
const second = QueryId(1)

test "a score is the sum of the shared terms' products" {
  var index = TermIndex.new()
  index.add(first, [("tide", 3), ("storm", 2)])
  index.add(second, [("ferry", 1)])
  expect index.scores([("storm", 5), ("tide", 1), ("gull", 9)]) == Map.of_pairs([(first, 13)])
  expect index.scores([("Tide", 1)]).is_empty()
}

test "a repeated term's weights add up, and a score of zero is still a match" {
  var index = TermIndex.new()
  index.add(first, [("tide", 1), ("tide", 2)])
  index.add(second, [("tide", 4), ("tide", -4)])
  expect index.scores([("tide", 10), ("tide", 100)]) == Map.of_pairs([(first, 330), (second, 0)])
}

test "the largest weights give an exact score" {
  terms: List<(Str, Weight)> = List.filled(4, ("tide", Weight(-2_147_483_648)))
  var index = TermIndex.new()
  index.add(first, terms)
  expect index.scores(terms)[first] == Score(1) << 66
}

test "a removed query leaves nothing behind" {
  var index = TermIndex.new()
  index.add(first, [("tide", 1), ("storm", 1), ("tide", 1)])
  index.add(second, [("tide", 7)])
  index.remove(first)
  expect index.scores([("tide", 1), ("storm", 1)]) == Map.of_pairs([(second, 7)])
  index.remove(second)
  expect index == TermIndex.new()
}
