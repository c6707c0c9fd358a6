# Notes

## Open questions
SPEC.md leaves these open. Each line gives what the package does today.
- **What is an item's score?** Items carry weighted terms too, and the score is the sum, over the shared terms, of the query's weight times the item's.
- **Are weights fractions?** No. They're 32-bit integers, so scores are exact and a tie never depends on rounding.
- **Does an item match if its score is zero or negative?** Yes. Sharing a term is what makes a match.
- **Who wins a tie?** The later arrival.
- **Is an item alive at its expiry time?** No. It's gone once the clock reaches that time.

## Rules that must always hold
1. Each list equals the top of a full ranking of the unexpired matching items that arrived since its query was registered.
2. An item is discarded early only when it can never place.
3. An item that can never place isn't retained.
4. Replaying the reported changes reproduces every list exactly.
5. Only real changes are reported, and a list that didn't change isn't mentioned.
6. An arrival is scored only for the queries that share a term with it.
