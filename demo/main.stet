// A dashboard that shows the two most relevant headlines of the last hour for each saved interest.
import bestrecent { Matcher, QueryId, Update, Weight }

type Dashboard { matcher: Matcher<Text>, interests: Map<QueryId, Text> = Map() }

fn Dashboard.save(edit self, interest: Str, terms: [(Str, Weight)]) {
  @interests[@matcher.register(terms, places: 2)] = interest
}

// Each word of a headline is a term with a weight of 1.
fn Dashboard.publish(edit self, headline: Str) {
  Console.print("  news: {headline}")
  terms = headline.words().map(word => (word, Weight(1)))
  @show(@matcher.add(headline, terms, expires: @matcher.now + 1h))
}

fn Dashboard.wait(edit self, minutes: Int) {
  Console.print("{minutes} minutes later")
  @show(@matcher.advance(@matcher.now + 1m * minutes))
}

fn Dashboard.show(self, updates: [Update<Text>]) {
  for update in updates {
    interest = @interests[update.query]
    for exit in update.changes.exits { Console.print("    {interest}: #{exit.from + 1} leaves") }
    for move in update.changes.moves {
      Console.print("    {interest}: #{move.from + 1} moves to #{move.to + 1}")
    }

    for entry in update.changes.entries {
      Console.print("    {interest}: #{entry.to + 1} is now \"{entry.hit.item.value}\"")
    }
  }
}

fn main() {
  var dashboard = Dashboard { matcher: Matcher.new(Clock.now()) }
  dashboard.save("weather", [("storm", 3), ("flood", 2), ("rain", 1)])
  dashboard.save("travel", [("ferry", 2), ("bridge", 1)])

  dashboard.publish("storm halts the ferry")
  dashboard.wait(minutes: 20)
  dashboard.publish("rain and flood in the old town")
  dashboard.wait(minutes: 20)
  dashboard.publish("light rain tomorrow")  // This doesn't place yet, but outlives the two that do.
  dashboard.wait(minutes: 20)
}
