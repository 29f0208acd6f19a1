# Notes
## Open questions about the spec
- **What unit is the memory limit in?** The spec doesn't say. It counts items here, since a package can't measure an item of its caller's type in bytes.
- **What is the median of an even number of items?** An ordered type may have no mean, so the caller names the low median, the high one or both.
- **Where does a NaN rank?** It isn't ordered, so it's refused, and isn't counted.
- **Should a replay with the same count but other items always be rejected?** The spec only asks about the count. Here it's rejected only if it contradicts what's known, so one misread item can move an answer without warning, and true replays may be rejected afterward. Catching that needs a checksum, and so items that can be hashed, which floats can't.
- **Does the stream's order come from someone hostile?** The pivots' seeds are fixed, so that a run can be repeated. At the least memory, replays that were ordered to dodge the pivots made a million items take 173 passes, where the converging order takes 16. The answers stay exact. A seed from the caller would stop that.

## Rules that must always hold
1. An answer equals the item that a full sort would put at that rank, however many duplicates there are.
2. The bounds that I'm shown are true: my answer is between them.
3. No pass is wasted. Each one settles every open rank or leaves it fewer candidates, so the rereading ends.
4. It never holds more items than my memory limit, even in the middle of a call.
5. A replay with a different number of items is rejected, and costs me nothing that earlier passes found.
6. All of that holds for any ordered type of item, and every call comes back without a panic.

## Other rules
- A pass that's rejected is thrown away whole, and the next item begins a new one. The count is fixed by the first pass that's accepted.
- A pass after the answers are in is checked like any other, and returns the same answers.
- Items that compare equal are interchangeable, so an answer may be 0.0 where a stable sort has -0.0.
- The same calls always give the same bounds and take the same number of passes. The random pivots come from fixed seeds.
- The copies that the caller keeps, of an item or of an earlier outcome, don't count toward the limit.
- Ranks may repeat, and there may be none. A search for none still needs a limit of 32.
