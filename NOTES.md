# Notes
## Rules that must always hold
1. An answer equals the item that a full sort would put at that rank, if each item were written out as many times as it weighs, however many duplicates there are and however often the limit changes.
2. The bounds that I'm shown are true: my answer is between them.
3. No pass is wasted. Each one settles every open rank or leaves it fewer candidates, so the rereading ends.
4. It never holds more items than my memory limit, even in the middle of a call, and the number that I'm told are held is exact. A lower limit holds as soon as the call that sets it returns, even partway through a pass, and that call stays within the old one.
5. A replay is always rejected if it has a different number of items, if just one of its fingerprints or just one of its weights differs, or if the progress that I have is untrue of it.
6. A replay of the same items with the same weights and fingerprints, in any order, is never rejected.
7. Neither a rejection nor a change of the limit costs me anything that earlier passes found. A change of the limit also keeps the items that this pass has had.
8. All of that holds for any ordered type of item, with or without weights, and every call that I can reach comes back without a panic.

## Other rules
- Ranks may repeat, and there may be none. A search for none still needs a limit of 32, and settled ranks still count toward the least limit.
- A rank that no stream has, such as `:smallest(0)`, has no `position`. `new` reports such a rank even if the limit is too low as well.
- If several ranks are invalid, or several are missing from the stream, the failure names the first.
- Partway through a pass, a lower limit may make it give back up to an eighth more room than was asked. Once it has had to give back room that it had used, it takes no extra room for any rank.
- The copies that the caller keeps, of an item or of an earlier outcome, don't count toward the limit.
- A replay may give the weight 1 to an item that had no weight, or the other way round.
- Fingerprints are compared as numbers, so the Int -1 isn't the u64 with the same bits.
- A pass after the answers are in is checked like any other, and returns the same answers.
- Items that compare equal are interchangeable, so an answer may be 0.0 where a stable sort has -0.0.
- The same calls always give the same bounds and take the same number of passes, since an audit has to be repeatable.
- The demo takes the lines `20` and `20 1` for the same row, so a file that changes from one to the other hasn't changed.
