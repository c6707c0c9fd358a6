# Reviews

## 2027-01-08, at fc3146b
One bug: a program that imports the package can't be released. No call gave a wrong answer or panicked.

### Bug
**1. `stet release` fails in a program that imports the package, even for README.md's own examples.**

Input, in an empty folder:
1. Run `stet new . tool`, and delete the starter's files in src/ and test/.
2. Run `stet add PATH/TO/THIS/FOLDER local/bestrecent`.
3. Save README.md's first example, unchanged, as src/main.stet.
4. Run `stet check --fix`, commit, and run `stet release`.

The right answer is a release in out/. SPEC.md asks for "a package that other programs import", and the example has no claims of its own. With the package as it was at 284c07b, before `set_places`, the same steps release the first and second examples in about 40 s each.

What it did, after about 55 s with an empty cache:

```
deps/local.bestrecent/core/ranking.stet:36: not proved: `Ranking.withdraw` couldn't be proved to preserve it. The search reached its limit where the function ends at line 119, on the path where `found is some(_)` (line 111).
  It couldn't prove `alive_in(@candidates.all(), now) >= unexpired(@full, now).size` (line 38) when `@candidates.discards.are_gone_by(now)`.
  This is for `Ranking.withdraw<Text>`.
The release wasn't built.
```

- All three of README.md's examples fail this way, though the first calls neither `withdraw` nor `set_places`.
- So do small programs whose items are `Int`, a record `{ id: Int, title: Text, url: Text }`, a record that holds a Set and a Map, or a `Frozen` of that. The only type that I tried which was released is `{ title: Text, rating: F64 }`.
- Copying this package's proofs/found/ into the importer doesn't help.
- `stet check` and `stet build` pass in the importer, and the examples print what README.md says. `stet prove` passes in the package itself, so the failure shows only from outside.

### For the owner to decide
README.md or NOTES.md admits each of these, but each could hurt a user.
- **A panel can seldom open out, which is what the ticket is for** (the open question in NOTES.md). Take three places and three stories that expire in an hour, and collapse the list to one. Going back to three is refused for that hour. I also gave a one-place list stories with random scores that each live an hour, and asked for five places every minute for a week. With a story every 30 minutes, 52% of the calls succeeded. With one every 10 minutes 0.1% did, and with one every 5 minutes none.
- **A withdrawn story still blocks growth.** With one place, add a (2), add provisional p (1) with the same expiry, and withdraw p. Two places are refused until p would have expired, though nothing is missing. If p's expiry was a mistake that's years away, the query can't grow for years.
- **Very long lists are slow.** With unlimited places, adding items that each enter at the end took 1.5 s for 10,000, 32 s for 40,000 and 233 s for 100,000, though each update is one entry and no moves.
- **Another matcher's id acts on the wrong thing, with no error.** With two matchers that each have one query and one provisional item, passing the first's ids to the second withdrew the second's item and unregistered its query.
- **A skipped update can leave a copy wrong, with no error.** From `[9, 1]`, skip the update that corrects 1 to 2, and replay the one that corrects 9 to 8. The copy is `[8, 1]`, and the list is `[8, 2]`.

### What I tried
All of it was from a separate project that imports the package.
- Two million random calls against a model of my own, checking every list, replayed copy, count retained, next expiry and `set_places` refusal after each. They had many ties, the extreme weights, repeated and empty terms, 0 to 2^56 places, and up to 800 items retained, which spans several blocks.
- 50,000 items offered below lists of 5 and 500 places, in five patterns of score and expiry, as final, provisional and mixed. No phase of adding, settling or expiring them took over a second.
- 300,000 queries that share a term, a query and an item with 300,000 terms, and the first and last Moment.
- Items that are NaN, `()`, recursive, unique or frozen, or that hold a function.
