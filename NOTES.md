# Notes

## Open questions
None.

## Rules that must always hold
1. Each list equals the top of a full ranking of the unexpired matching items that arrived since its query was registered, less those withdrawn or replaced by a correction.
2. An item is discarded early only when it can never place, given that any provisional item may be withdrawn. So no withdrawal ever needs an item that was discarded.
3. An item that can never place isn't retained. That's one that has expired, or that has as many better final items that live at least as long as its list has places.
4. A query's updates, replayed in order from an empty list, are never refused, and reproduce its list exactly, whichever calls they came from.
5. Only real changes are reported, and a list that didn't change isn't mentioned. A correction reports each list's net change, in one update.
6. An arrival is scored only for the queries that share a term with it. Withdrawing, correcting and confirming visit only the queries that share a term with the items concerned.
7. A query keeps the terms that it was registered with.
8. Updates come in order of registration, and each kind of change in order of position, with no repeats.
9. `next_expiry` is exactly when `advance` would next change a list, even if a waiting item expires sooner.
10. Adding, withdrawing, correcting, confirming and `advance` stay quick when 50,000 items wait below a short list, whether provisional, final or mixed. Their cost may grow with the list's length, even when the list doesn't change.
11. The higher score wins, then the later expiry, and then the later arrival. Every rule that speaks of a ranking or of a better item uses this order.
12. The same items, each as final or provisional as before, added in any order while the clock stands still, give the same lists and the same counts retained, so long as no two tie on both score and expiry.
13. `replay` accepts just the changes that fit the list, as README.md defines that. It never panics, and a refusal changes nothing.
14. An update that's replayed twice in a row is always refused the second time.
15. `replay` stays quick when a list of 40,000 hits is replaced whole.
16. An item's score is the sum, over the shared terms, of the query's weight times the item's.
17. Weights are 32-bit integers, so scores are exact and a tie never depends on rounding.
18. Sharing a term makes a match, even at a score of zero or less.
19. An item is gone once the clock reaches its expiry time.
20. There's no limit to what a query retains.
21. There's no limit to a list's length.
22. A query's or an item's id means something only to the matcher that gave it. Another matcher's isn't detected.
23. Just the unexpired provisional items can be withdrawn, corrected or confirmed, whether or not any query matches or retains them. A refusal changes nothing, and uses up no id.
24. Confirming an item changes no list, and the item keeps its id and its rank.
25. Memory may depend on the number of queries, and on the most that the whole matcher has held at one time. It doesn't grow with the number of items that have expired or been withdrawn, corrected or discarded, however they were spread over the queries, even if no list changes and nothing is confirmed. Nor does it grow with the number of queries that have been unregistered.
26. Changing a query's places looks at no other query, and changes nothing about any. It takes time in proportion to what that query retains.
27. Changing a query's places keeps its id, its terms and its turn in the order of updates. It uses up no item's id, and provisional items stay provisional. From then on, every rule goes by the new number.
28. A query can always be given fewer places, or as many. It can be given more just when every item that it has discarded has reached its expiry time, even one that was later withdrawn. It keeps no spare items for that.
29. A call that fails changes nothing.
30. A program that imports the package and only makes its calls can be proved and released, whatever its type of item. So no `pub` function has a `proved require`, which would make every importer prove the package's claims again. Make such a function `internal`.

## Other rules
- Terms are compared byte for byte. The caller splits text into terms, and folds their case.
- If a query or an item repeats a term, its weights add up.
- A query with no terms, or with no places, is accepted, and its list stays empty.
- Items are numbered from 0 in order of arrival, counting those that match nothing or came already expired. Adding an equal item again makes a second item, and so does a correction that changes nothing.
- Confirming an item doesn't offer it to the queries that were registered since it arrived.
- A matcher never reuses a query's id.
- Unregistering a query reports no exits. `top` and `retained` then return none for it.
- A jump of the clock reports the net change, so an item that would have placed only during the jump is never reported.
- An item that's only pushed up or down by another is reported as a move.
- `replay` doesn't check a list's order of rank, or that its ids differ. If it has a hit twice, each copy counts as a hit of its own, and needs a move if its position changes.
