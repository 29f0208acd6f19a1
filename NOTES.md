# Notes
## Open questions about the spec
None.

## Rules that must always hold
1. An answer equals the item that a full sort would put at that rank, however many duplicates there are.
2. The bounds that I'm shown are true: my answer is between them.
3. No pass is wasted. Each one settles every open rank or leaves it fewer candidates, so the rereading ends.
4. It never holds more items than my memory limit, even in the middle of a call.
5. A replay with a different number of items is rejected, and costs me nothing that earlier passes found.
6. A replay of the same items with the same fingerprints, in any order, is never rejected.
7. A replay of the right length in which just one fingerprint differs is always rejected, and costs me nothing that earlier passes found.
8. All of that holds for any ordered type of item, and every call that I can reach comes back without a panic.

## Other rules
- The memory limit counts items.
- The least memory is 32 items a rank.
- The caller names the low or the high median.
- A NaN is refused. Neither it nor its fingerprint counts.
- Without fingerprints, a replay of the right length is rejected only if it contradicts what's known.
- A pass that's rejected or restarted is thrown away whole, with its fingerprints, and the next item begins a new one. The count and the fingerprints are fixed by the first pass that's accepted.
- A pass after the answers are in is checked like any other, and returns the same answers.
- Items that compare equal are interchangeable, so an answer may be 0.0 where a stable sort has -0.0.
- The same calls always give the same bounds and take the same number of passes. The pivots' seeds stay fixed, since an audit has to be repeatable.
- The copies that the caller keeps, of an item or of an earlier outcome, don't count toward the limit.
- Fingerprints are compared as numbers, so the Int -1 isn't the u64 with the same bits.
- A rank that no stream has, such as `:smallest(0)`, has no `position`.
- Ranks may repeat, and there may be none. A search for none still needs a limit of 32.
