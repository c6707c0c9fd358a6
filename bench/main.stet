// Times the package on a typical load and on its worst one.
import bestrecent { Matcher, QueryId, Weight }
import random

const places = 5

// Low-numbered words are the commonest, as in real text.
fn random_terms(edit rng: random.Rng, words: [Text], count: Size) -> List<(Str, Weight)> {
  var terms = List<(Str, Weight)>()
  for _ in 0..count {
    terms.push((words[rng.below(1 + rng.below(words.size))], Weight(1 + rng.below(1000))))
  }

  terms
}

// Adds items evenly over two hours. Each lives for an hour.
fn run(
  title: Str,
  edit matcher: Matcher<Int>,
  queries: [QueryId],
  items: Size,
  terms_of: fn(Int) -> List<(Str, Weight)>,
) {
  start = Clock.monotonic()
  var updates = 0
  for item in 0..items {
    updates += matcher.advance(matcher.now + 2h / items).size
    updates += matcher.add(item, terms_of(item), expires: matcher.now + 1h).size
  }

  time = Clock.monotonic() - start
  retained = queries.sum(query => matcher.retained(query) else panic("it's registered"))
  Console.print("{title}: {queries.size} queries, {items} items, {time / items} an item")
  Console.print("  {updates} updates, {retained / queries.size} items retained for each query")
}

fn typical(query_count: Size, items: Size) {
  words = List.filled_by(50_000, n => "word{n}")
  var rng = random.new(1), matcher = Matcher<Int>.new(Moment.epoch())
  queries =
    List.filled_by(query_count, _ => matcher.register(random_terms(edit rng, words, 3), places))
  run("typical", edit matcher, queries, items, _ => random_terms(edit rng, words, 20))
}

// Each item scores less than the last and outlives it, so every one of them will place.
fn falling_scores(items: Size) {
  var matcher = Matcher<Int>.new(Moment.epoch())
  query = matcher.register([("word", 1)], places)
  run("falling scores", edit matcher, [query], items, item => [("word", Weight(items - item))])
}

// Confirms items of random life, in random order, while they wait below a list that never changes.
fn confirming(list_size: Size, items: Size) {
  var rng = random.new(1), matcher = Matcher<Int>.new(Moment.epoch())
  _ = matcher.register([("word", 1)], list_size)
  for n in 0..list_size {
    _ = matcher.add_provisional(n, [("word", Weight(-n))], matcher.now + 24h)
  }

  var ids = List.filled_by(items, n => {
    expires = matcher.now + 1s * (1 + rng.below(items))
    matcher.add_provisional(n, [("word", Weight(-list_size - n))], expires).0
  })

  rng.shuffle(edit ids)
  start = Clock.monotonic()
  for id in ids { matcher.confirm(id) }
  Console.print("confirming {items} items below {list_size} places: {Clock.monotonic() - start}")
}

fn main() {
  typical(1_000, 500_000)
  typical(100_000, 200_000)
  falling_scores(100_000)
  for list_size in [5, 1_000, 5_000] { confirming(list_size, 50_000) }
}
