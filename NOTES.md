# Notes
## Open questions about the spec
- **Is it all right that a pattern of `MissingRank` now needs a `..`?** The ticket wants `:too_few_items` to give the number of items as well as the weight, and wants programs that build to go on building. Both can't quite hold: a message is made from the rejection alone, and a Stet pattern has to name every field or end in `..`. I added the field `item_count`. Code that reads the fields or builds a `MissingRank` still builds. A pattern such as `MissingRank { rank, count }` has to become `MissingRank { rank, count, .. }`, and the compiler points to it.

## Rules that must always hold
1. An answer equals the item that a full sort would put at that rank, if each item were written out as many times as it weighs, however many duplicates there are and however often the limit changes.
2. The bounds that I'm shown are true: my answer is between them.
3. No pass is wasted. Each one settles every open rank or leaves it fewer candidates, so the rereading ends.
4. It never holds more items than my memory limit, even in the middle of a call. A lower limit holds as soon as the call that sets it returns, even partway through a pass, and that call stays within the old one.
5. A replay with a different number of items is rejected, and costs me nothing that earlier passes found.
6. A replay of the same items with the same weights and fingerprints, in any order, is never rejected.
7. A replay of the right length in which just one fingerprint differs is always rejected, and costs me nothing that earlier passes found.
8. A replay of the right length in which just one weight differs is always rejected, and costs me nothing that earlier passes found.
9. Changing the limit costs me nothing that earlier passes found, and none of the items that this pass has had.
10. A replay is never accepted if the progress that I have is untrue of it, and its rejection costs me nothing that earlier passes found.
11. The number of items that I'm told are held is exact, and never over my limit, even just after I lower it.
12. All of that holds for any ordered type of item, with or without weights, and every call that I can reach comes back without a panic.

## Other rules
- The memory limit counts items, whatever they weigh.
- The least memory is 32 items a rank. A changed limit needs as much, even for ranks that are settled.
- Lowering the limit frees the bytes too, and not only the items.
- A change before a pass's first item gives that pass just what the new limit would have. Partway through, a pass only uses extra room where it hasn't yet run out, and may give back up to an eighth more than a lower limit asks. Once it has had to give back room that it had used, it takes no extra room for any rank.
- A limit that's refused, or that the search already has, changes nothing.
- The caller names the low or the high median.
- An item given no weight weighs 1. A replay may give it the weight 1 instead, or the other way round.
- An item of weight 0 is never an answer or a bound. It counts as fed, and so does its fingerprint.
- A bracket's candidates and the `count` in `:too_few_items` are weights. The stream's count is of items.
- A NaN is refused as a NaN, whatever its weight. A negative weight is refused, and so is one that would take the weights given in a pass past 10^16. Items given no weight don't count toward that.
- A refused item leaves no trace in the count, the weight or the fingerprints, and the pass goes on.
- Without fingerprints, a replay of the right length and total weight is rejected only if it contradicts what's known.
- A pass that's rejected or restarted is thrown away whole, with its weights and fingerprints, and the next item begins a new one. The count, the total weight and the fingerprints are fixed by the first pass that's accepted.
- A pass after the answers are in is checked like any other, and returns the same answers.
- Items that compare equal are interchangeable, so an answer may be 0.0 where a stable sort has -0.0.
- The same calls always give the same bounds and take the same number of passes. The pivots' seeds stay fixed, since an audit has to be repeatable.
- The copies that the caller keeps, of an item or of an earlier outcome, don't count toward the limit.
- Fingerprints are compared as numbers, so the Int -1 isn't the u64 with the same bits.
- A rank that no stream has, such as `:smallest(0)`, has no `position`.
- Ranks may repeat, and there may be none. A search for none still needs a limit of 32.
- The demo takes the lines `20` and `20 1` for the same row, so a file that changes from one to the other hasn't changed.
