# Notes

## Open questions
None.

## Rules that must always hold
1. Each list equals the top of a full ranking of the unexpired matching items that arrived since its query was registered, less those withdrawn or replaced by a correction. An item is gone once the clock reaches its expiry time.
2. An item matches a query just when they share a term, of those that the query was registered with. Its score is the exact sum, over the shared terms, of the query's weight times the item's, even if that's zero or less.
3. The higher score wins, then the later expiry, and then the later arrival. So the same items, each as final or provisional as before, give the same lists and counts retained in whatever order they're added while the clock stands still, unless two tie on both score and expiry.
4. A query retains just the items that could still place, however many that is and however long its list. An item can never place once it has expired, or has as many better final items that live at least as long as the list has places. So no withdrawal needs an item that was discarded.
5. A call returns one update for each list that it changed, with just the real, net changes. Updates come in order of registration, and each kind of change in order of position, with no repeats.
6. A query's updates, replayed in order from an empty list, are never refused, and reproduce its list exactly.
7. `replay` accepts just the changes that fit the list, as README.md defines that, and never panics. An update that's replayed twice in a row is refused the second time.
8. `next_expiry` is exactly when `advance` would next change a list, even if a waiting item expires sooner.
9. Just the unexpired provisional items can be withdrawn, corrected or confirmed, whether or not any query matches or retains them. A confirmed item keeps its id and its rank, so no list changes.
10. A query can always be given fewer places, or as many. It can be given more just when every item that it has discarded has reached its expiry time, even one that was later withdrawn. From then on, every rule goes by the new number.
11. A call that fails changes nothing, and uses up no id.
12. Adding, withdrawing, correcting and confirming visit only the queries that share a term with the items concerned. Changing a query's places neither looks at nor changes any other query.
13. Those four calls and `advance` stay quick when 50,000 items wait below a short list, whether provisional, final or mixed. Changing a query's places takes time in proportion to what it retains. `replay` stays quick when a list of 40,000 hits is replaced whole.
14. Memory may depend on the number of queries, and on the most that the whole matcher has held at one time. It doesn't grow with the number of items or queries that have gone, however they went and however they were spread, even if no list changes and nothing is confirmed.
15. A program that imports the package and only makes its calls can be proved and released, whatever its type of item. So a function that has a `proved require` is never `pub`, which would make every importer prove the package's claims again. Make it `internal`.

## Other rules
- Terms are compared byte for byte. The caller splits text into terms, and folds their case.
- If a query or an item repeats a term, its weights add up.
- A query with no terms is accepted, and its list stays empty.
- Items are numbered from 0 in order of arrival, counting those that match nothing or came already expired. Adding an equal item again makes a second item, and so does a correction that changes nothing.
- Confirming an item doesn't offer it to the queries that were registered since it arrived.
- Unregistering a query reports no exits, and `retained` then returns none for it.
- A jump of the clock never reports an item that would have placed only during the jump.
- An item that's only pushed up or down by another is reported as a move.
- `replay` doesn't check a list's order of rank, or that its ids differ. If it has a hit twice, each copy counts as a hit of its own, and needs a move if its position changes.
