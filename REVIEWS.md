# Reviews

## 2027-01-08, at fc3146b
One bug: a program that imports the package can't be released. No call gave a wrong answer or panicked.

### Bug
**1. `stet release` fails in a program that imports the package, even for README.md's own examples.**

Input, in an empty folder:
1. Run `stet new . tool`, and delete the starter's files in src/ and test/.
2. Run `stet add PATH/TO/THIS/FOLDER local/bestrecent`.
3. Save README.md's first example, unchanged, as src/main.stet.
4. Run `stet check --fix`, commit, and run `stet release`.

The right answer is a release in out/. SPEC.md asks for "a package that other programs import", and the example has no claims of its own. With the package as it was at 284c07b, before `set_places`, the same steps release the first and second examples in about 40 s each.

What it did, after about 55 s with an empty cache:

```
deps/local.bestrecent/core/ranking.stet:36: not proved: `Ranking.withdraw` couldn't be proved to preserve it. The search reached its limit where the function ends at line 119, on the path where `found is some(_)` (line 111).
  It couldn't prove `alive_in(@candidates.all(), now) >= unexpired(@full, now).size` (line 38) when `@candidates.discards.are_gone_by(now)`.
  This is for `Ranking.withdraw<Text>`.
The release wasn't built.
```

- All three of README.md's examples fail this way, though the first calls neither `withdraw` nor `set_places`.
- So do small programs whose items are `Int`, a record `{ id: Int, title: Text, url: Text }`, a record that holds a Set and a Map, or a `Frozen` of that. The only type that I tried which was released is `{ title: Text, rating: F64 }`.
- Copying this package's proofs/found/ into the importer doesn't help.
- `stet check` and `stet build` pass in the importer, and the examples print what README.md says. `stet prove` passes in the package itself, so the failure shows only from outside.

### For the owner to decide
README.md or NOTES.md admits each of these, but each could hurt a user.
- **A panel can seldom open out, which is what the ticket is for** (the open question in NOTES.md). Take three places and three stories that expire in an hour, and collapse the list to one. Going back to three is refused for that hour. I also gave a one-place list stories with random scores that each live an hour, and asked for five places every minute for a week. With a story every 30 minutes, 52% of the calls succeeded. With one every 10 minutes 0.1% did, and with one every 5 minutes none.
- **A withdrawn story still blocks growth.** With one place, add a (2), add provisional p (1) with the same expiry, and withdraw p. Two places are refused until p would have expired, though nothing is missing. If p's expiry was a mistake that's years away, the query can't grow for years.
- **Very long lists are slow.** With unlimited places, adding items that each enter at the end took 1.5 s for 10,000, 32 s for 40,000 and 233 s for 100,000, though each update is one entry and no moves.
- **Another matcher's id acts on the wrong thing, with no error.** With two matchers that each have one query and one provisional item, passing the first's ids to the second withdrew the second's item and unregistered its query.
- **A skipped update can leave a copy wrong, with no error.** From `[9, 1]`, skip the update that corrects 1 to 2, and replay the one that corrects 9 to 8. The copy is `[8, 1]`, and the list is `[8, 2]`.

### What I tried
All of it was from a separate project that imports the package.
- Two million random calls against a model of my own, checking every list, replayed copy, count retained, next expiry and `set_places` refusal after each. They had many ties, the extreme weights, repeated and empty terms, 0 to 2^56 places, and up to 800 items retained, which spans several blocks.
- 50,000 items offered below lists of 5 and 500 places, in five patterns of score and expiry, as final, provisional and mixed. No phase of adding, settling or expiring them took over a second.
- 300,000 queries that share a term, a query and an item with 300,000 terms, and the first and last Moment.
- Items that are NaN, `()`, recursive, unique or frozen, or that hold a function.

## 2027-01-08, second review, at 7cca75e
One new bug: memory is kept for items that have gone. Bug 1 reaches further than the first review says. No call gave a wrong answer or panicked.

### Bugs
**Bug 1, above, still stands, and fails an importer's plain `stet prove` too.** Follow its steps with README.md's first example, but run `stet prove` in place of `stet release`. It should pass, since the example has no claims. It ends with "NOT READY: it compiles, but the claim at deps/local.bestrecent/core/ranking.stet:36 isn't proved". So the importer's CI fails if it proves, and README.md warns only of a release. `stet prove deps` passes there, and so does the package's own `stet release`.

**2. Memory grows with the items that have expired or been withdrawn, when they're spread over many queries.**

Input, in a built program with items of Int:
1. Register 10,000 queries with one place each. The nth has the one term `w{n}`, with weight 1.
2. Give each one a provisional item of weight 1,000 that lives a year.
3. For each query in turn, add 200 provisional items with its term and weight 1 that live a minute, and then advance a minute.

The right answer is that memory stays level. NOTES.md's rule 25 says "Memory doesn't grow with the number of items expired or withdrawn, even if no list changes and nothing is confirmed", and README.md says so too. Step 3 gives no update, 10,000 items are retained after each turn, and there are never more than 10,200.

What it did:

| Items expired | Peak resident memory |
|-|-|
| none | at most 13 MB |
| 500,000 | 46 MB |
| 1,000,000 | 84 MB |
| 2,000,000 | 161 MB |
| 2,000,000, all through one query | at most 13 MB |

- That's about 80 bytes for each item that has gone, where test/memory.stet, which has one query, allows 1. With 100,000 queries, as in README.md's table of costs, memory went from 74 MB to **1.6 GB**, with 100,000 items retained.
- It's the same if the 200 are withdrawn, or if they're final, with falling scores and rising expiries.
- It does level off once every query has had its burst: two more rounds of step 3 added only 1 MB.
- It needs no long-lived item. I put 10,000 five-place queries in 100 topics, with a story for each topic every half hour, and every story living an hour. Each hour, the next topic also got 500 provisional stories. After 100 hours that took 157 MB, though at most 70,000 items were ever retained, and the first hour reached that many in at most 13 MB.
- A larger burst leaves more behind. I gave 400 queries 20,000 provisional items each, in turn and with random scores, of which all but 100 expired. That took 391 MB, where the 40,000 survivors alone take at most 13 MB.

### For the owner to decide
- **A caller who advances only at `next_expiry` can pile up provisional items.** README.md offers that call "so that you can sleep until then", but it's none while every list is empty. I added a million provisional items that match no query, one a second, each living a minute. That took 117 MB, and at most 13 MB with an `advance` before each. README.md doesn't say to advance before adding.
- **A backlog costs more under a long list, even for items that don't enter it.** README.md's 1 to 2 µs is for five places. I mixed final items of random score and life into 50,000 provisional ones. An `add` and an `advance` together took 2 µs with 5 places, 26 µs with 100 and 175 µs with 1,000. Confirming 50,000 items, which changes no list, took at most 0.2 s with 5 places, and 4 to 6 s with 5,000.

### What I tried
All of it was from separate projects that import the package, and only the above went wrong.
- Memory: two million queries registered, used and unregistered, and 2,000 items of 1 MB that expired, or were withdrawn, corrected, discarded or unregistered with their query. It stayed level in each.
- A JavaScript run against the native build. 120,000 random calls gave the same lists, counts and errors, with scores past 2^63, Unicode and empty terms, and times at both ends of Moment's range. I built for WebAssembly, but didn't run that.
- Updates sent through JSON and then replayed, with scores that differ by 1 above 2^63.
- The matcher's three errors as text, with times a microsecond apart, years before 0 and after 9999, and made-up negative and extreme ids.
- Eight tasks that share a matcher through a port, with every update replayed, and a copy of the matcher, which stayed as it was.
- The time taken by an item that repeats a term 1,000 times for 100,000 queries (1.4 s), by query ids 1,024 apart, and by steady unregistering and registering among up to 98,000 queries.
- The demo, and bench/main.stet, whose counts match README.md's and whose times are near them.
