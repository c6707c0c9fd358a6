// Compares the package, as its users see it, with a model that's written from SPEC.md and
// NOTES.md. The model keeps every item forever, and ranks them all whenever it's asked.
import bestrecent {
  CannotSetPlaces, Changes, Hit, ItemId, Matcher, NotProvisional, QueryId, Update, Weight,
}
import random
import ./times { at }

type Word = tide | storm | ferry
type Small = Int where 0 <= it <= 6

// How many arrivals ago an item came. At 0 it hasn't come yet.
type Age = Int where 0 <= it <= 12

data Term { word: Word, weight: Weight }

type Step =
  | register(List<Term>, Small)
  | unregister(Small)
  | set_places(Small, Small)
  | add(List<Term>, Small)
  | add_provisional(List<Term>, Small)
  | withdraw(Age)
  | correct(Age, List<Term>, Small)
  | confirm(Age)
  | wait(Small)

type Status = final | provisional | withdrawn
data Arrival { terms: List<Term>, expires: Int, status: Status }

data Query {
  id: QueryId,
  terms: List<Term>,
  places: Size,
  first_arrival: Size,
  discarded: Set<Int> = Set(),
}

data Model { now: Int = 0, arrivals: List<Arrival> = [], queries: List<Query> = [] }

// Returns the number and score of each arrival that the query ranks at that time, best first.
fn Model.ranking_at(self, query: Query, time: Int) -> List<(Int, i128)> {
  var ranked = List<(Int, i128)>()
  for number in query.first_arrival..@arrivals.size {
    arrival = @arrivals[number]
    if arrival.status == :withdrawn { continue }

    var score: i128 = 0, is_match = false
    for wanted in query.terms {
      for found in arrival.terms {
        if wanted.word != found.word { continue }
        is_match = true
        score += i128(wanted.weight) * i128(found.weight)
      }
    }

    if is_match and time < arrival.expires { ranked.push((number, score)) }
  }

  ranked.sort_by(((number, score)) => (-score, -@arrivals[number].expires, -number))
  ranked
}

fn Model.list(self, query: Query) -> List<(Int, i128)> {
  copy @ranking_at(query, @now).first_items(query.places)
}

// Returns the arrivals that would be in the list, now or later, if no more came and the provisional
// ones above them were withdrawn.
fn Model.could_place(self, query: Query) -> Set<Int> {
  var numbers = Set<Int>()
  for time in @now..=@now + 6 {
    var places_left = query.places
    for (number, _) in @ranking_at(query, time) {
      if places_left == 0 { break }
      numbers.add(number)
      if @arrivals[number].status == :final { places_left -= 1 }
    }
  }

  numbers
}

// Has each query discard the arrivals that can no longer place. That only decides when it may grow,
// so its list is still ranked from them all.
fn Model.discard(edit self) {
  for i in 0..@queries.size {
    hopeful = @could_place(@queries[i])
    for (number, _) in @ranking_at(@queries[i], @now) {
      if not hopeful.has(number) { @queries[i].discarded.add(number) }
    }
  }
}

// Returns the new arrival's number.
fn Model.add(edit self, terms: List<Term>, life: Int, status: Status) -> Int {
  @arrivals.push(Arrival { terms, expires: @now + life, status })
  @arrivals.size - 1
}

// Gives an unexpired provisional arrival a new status. Returns false for any other number.
fn Model.settle(edit self, number: Int, status: Status) -> Bool {
  edit arrival = @arrivals.get(number) else return false
  if arrival.status != :provisional or arrival.expires <= @now { return false }
  arrival.status = status
  true
}

fn spelled(terms: [Term]) -> List<(Str, Weight)> {
  terms.map(term => (term.word.name, term.weight))
}

fn take_step(edit matcher: Matcher<Int>, edit model: Model, step: Step) -> List<Update<Int>> {
  match step {
    :register(terms, places) => {
      id = matcher.register(spelled(terms), places)
      model.queries.push(Query { id, terms, places, first_arrival: model.arrivals.size })
      []
    }
    :unregister(pick) => {
      if pick < model.queries.size { expect matcher.unregister(model.queries.remove(pick).id) }
      []
    }
    :set_places(pick, places) => {
      edit query = model.queries.get(pick) else return []
      until = query.discarded.map(number => model.arrivals[number].expires).max() else model.now
      if places > query.places and until > model.now {
        var refusals = List<CannotSetPlaces>()
        _ = matcher.set_places(query.id, places) catch e { refusals.push(e) }
        expect refusals
          == [CannotSetPlaces { query: query.id, reason: :discarded_until(at(until)) }]
        return []
      }

      query.places = places
      matcher.set_places(query.id, places)
    }
    :add(terms, life) => {
      number = model.add(terms, life, :final)
      matcher.add(number, spelled(terms), at(model.now + life))
    }
    :add_provisional(terms, life) => {
      number = model.add(terms, life, :provisional)
      (id, updates) = matcher.add_provisional(number, spelled(terms), at(model.now + life))
      expect id == ItemId(number)
      updates
    }
    :withdraw(age) => {
      number = model.arrivals.size - age
      if model.settle(number, :withdrawn) { return matcher.withdraw(ItemId(number)) }
      expect matcher.withdraw(ItemId(number)) fails NotProvisional { .. }
      []
    }
    :correct(age, terms, life) => {
      old_id = ItemId(model.arrivals.size - age)
      expires = at(model.now + life)
      if not model.settle(Int(old_id), :withdrawn) {
        expect matcher.correct(old_id, -1, spelled(terms), expires) fails NotProvisional { .. }
        return []
      }

      number = model.add(terms, life, :provisional)
      (id, updates) = matcher.correct(old_id, number, spelled(terms), expires)
      expect id == ItemId(number)
      updates
    }
    :confirm(age) => {
      number = model.arrivals.size - age
      if model.settle(number, :final) {
        matcher.confirm(ItemId(number))
      } else {
        expect matcher.confirm(ItemId(number)) fails NotProvisional { .. }
      }

      []
    }
    :wait(minutes) => {
      model.now += minutes
      matcher.advance(at(model.now))
    }
  }
}

// Follows the changes as a screen would, which keeps a position for each row and needs the moves.
fn move_rows(edit rows: Map<Int, Int>, changes: Changes<Int>) {
  for exit in changes.exits { expect rows.swap_remove(Int(exit.id)) == exit.from }
  for move in changes.moves { expect rows.put(Int(move.id), move.to) == move.from }
  for entry in changes.entries { expect rows.put(Int(entry.hit.id), entry.to) is none }
}

fn compare_with_model(steps: [Step]) {
  var matcher = Matcher<Int>.new(at(0)), model = Model {}
  var replayed = Map<QueryId, List<Hit<Int>>>(), screens = Map<QueryId, Map<Int, Int>>()
  for step in steps {
    var before = copy replayed
    updates = take_step(edit matcher, edit model, step)
    model.discard()
    for update in updates {
      update.changes.replay(edit replayed.get_or_insert(update.query, []))
      move_rows(edit screens.get_or_insert(update.query, Map()), update.changes)
    }

    var changed = List<QueryId>(), expiries = List<Moment>()
    for query in model.queries {
      list = matcher.top(query.id) else panic("it's registered")
      expect list.map(hit => (hit.item.value, hit.score)) == model.list(query)
      expect matcher.retained(query.id) == model.could_place(query).size
      expect replayed.get_or_insert(query.id, []) == list

      var rows = Map<Int, Int>()
      for position, hit in list {
        rows[hit.item.value] = position
        expiries.push(at(model.arrivals[hit.item.value].expires))
      }

      expect screens.get_or_insert(query.id, Map()) == rows
      if list != before.get_or_insert(query.id, []) { changed.push(query.id) }
    }

    expect updates.map(update => update.query) == changed
    expect matcher.next_expiry() == expiries.min()
  }
}

test "it agrees with the model on any steps" (steps: List<Step>) { compare_with_model(steps) }

fn random_terms(edit rng: random.Rng) -> List<Term> {
  List.filled_by(1 + rng.below(2), _ => Term {
    word: Word.all[rng.below(3)],
    weight: Weight(rng.below(5) - 1),
  })
}

type Kind =
  | register
  | unregister
  | set_places
  | add
  | add_provisional
  | withdraw
  | correct
  | confirm
  | wait

// How often a long run takes each kind of step, and the numbers that its steps stay below.
data Mix {
  shares: List<(Kind, Size)>,
  places_below: Size = 4,
  wait_below: Size = 3,
  age_below: Size = 13,
}

fn Mix.random_step(self, edit rng: random.Rng) -> Step {
  kinds = @shares.flat_map(((kind, share)) => List.filled(share, kind))
  match kinds[rng.below(kinds.size)] {
    :register => :register(random_terms(edit rng), rng.below(@places_below))
    :unregister => :unregister(rng.below(7))
    :set_places => :set_places(rng.below(4), rng.below(6))
    :add => :add(random_terms(edit rng), rng.below(7))
    :add_provisional => :add_provisional(random_terms(edit rng), rng.below(7))
    :withdraw => :withdraw(rng.below(@age_below))
    :correct => :correct(rng.below(@age_below), random_terms(edit rng), rng.below(7))
    :confirm => :confirm(rng.below(@age_below))
    :wait => :wait(rng.below(@wait_below))
  }
}

fn compare_long_run(seed: Int, mix: Mix) {
  var rng = random.new(seed)
  compare_with_model(List.filled_by(250, _ => mix.random_step(edit rng)))
}

// Generated steps are few and their weights seldom tie, so their lists are seldom crowded.
test "it agrees with the model on long runs with full lists and many ties" {
  compare_long_run(each(0..12), Mix {
    shares: [(:register, 3), (:unregister, 1), (:wait, 4), (:add, 32)],
    places_below: 7,
  })
}

test "it agrees with the model on long runs with provisional items" {
  compare_long_run(each(0..16), Mix {
    shares: [
      (:register, 3),
      (:unregister, 1),
      (:wait, 3),
      (:add, 6),
      (:correct, 5),
      (:withdraw, 4),
      (:confirm, 3),
      (:add_provisional, 15),
    ],
  })
}

// The clock moves quickly, or a list would seldom be allowed to grow.
test "it agrees with the model on long runs in which lists grow and shrink" {
  compare_long_run(each(0..16), Mix {
    shares: [
      (:register, 2),
      (:unregister, 1),
      (:wait, 5),
      (:set_places, 10),
      (:add_provisional, 5),
      (:correct, 2),
      (:withdraw, 2),
      (:confirm, 2),
      (:add, 11),
    ],
    wait_below: 5,
    age_below: 5,
  })
}
