# Notes

## Open questions
SPEC.md leaves these open. Each line gives what the package does today.
- **What is an item's score?** Items carry weighted terms too, and the score is the sum, over the shared terms, of the query's weight times the item's.
- **Are weights fractions?** No. They're 32-bit integers, so scores are exact and a tie never depends on rounding.
- **Does an item match if its score is zero or negative?** Yes. Sharing a term is what makes a match.
- **Who wins a tie?** The later arrival.
- **Is an item alive at its expiry time?** No. It's gone once the clock reaches that time.

## Rules that must always hold
1. Each list equals the top of a full ranking of the unexpired matching items that arrived since its query was registered.
2. An item is discarded early only when it can never place.
3. An item that can never place isn't retained.
4. Replaying the reported changes reproduces every list exactly.
5. Only real changes are reported, and a list that didn't change isn't mentioned.
6. An arrival is scored only for the queries that share a term with it.
7. A query keeps the terms that it was registered with.
8. Updates come in order of registration, and each kind of change in order of position, with no repeats.
9. `next_expiry` is exactly when `advance` would next change a list.

## Other rules
- Terms are compared byte for byte. The caller splits text into terms, and folds their case.
- If a query or an item repeats a term, its weights add up.
- A query with no terms, or with no places, is accepted, and its list stays empty.
- Items are numbered from 0 in order of arrival, counting those that match nothing or came already expired. Adding an equal item again makes a second item.
- A matcher never reuses a query's id. Ids from different matchers can be equal, so an id belongs with the matcher that gave it.
- Unregistering a query reports no exits. `top` and `retained` then return none for it.
- A jump of the clock reports the net change, so an item that would have placed only during the jump is never reported.
- An item that's only pushed up or down by another is reported as a move.
