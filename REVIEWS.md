# Reviews

## 2027-01-09, at f5a30f6
I found one bug, which is about time. I saw no wrong answer, lost progress or panic.

### Bug: with many ranks, changing the limit often turns seconds into minutes
**Input.** The ranks are `:quantile(i, 1000)` for i from 1 to 999, and the limit is 100,000. Each pass is this, in a program from `stet build`:

```stet
for row in 0..16_000_000 {
  finder.set_memory_limit(100_000 + row % 2)
  finder.add(row * 7919 % 16_000_000)
}
```

**The right answer.** It should take seconds. The ticket lets me change the limit "as often as I like", README.md says so too, and it called frequent changes cheap. test/importer.sh changes the limit at every item of a stream this long, but with one rank. A caller who works out the limit from a budget in bytes and the mean size of an item so far could make such calls.

**What it did.** The answers and the number of passes were right, but it took 192 seconds.

| Ranks, evenly spaced | Without the calls | With them |
|-:|-:|-:|
| 1 | 0.8 s | 1.2 s |
| 99 | 0.8 s | 13 s |
| 999 | 1.4 s | 192 s |

With 9,999 ranks, a limit of 400,000 and 4 million scattered items, I stopped it after 200 seconds. Without the calls, that took 0.8. A limit that falls by one at each item is as slow. Setting the same limit again, or changing it at every thousandth item, costs little.

### Gaps for the owner to decide
Each of these could hurt a user. README.md names all but 5 and 8. N is `row * 7919 % 10000` for rows 0 to 9,999, and the rank is the low median.

1. **Without fingerprints, a misread gives a wrong answer with no warning.** With a limit of 1,000, read N, and then N with 17 misread as 9017. The answer is 5000, not 4999, and a good read is then rejected.
2. **So do weights that change places, if the fingerprint is only the item.** Weigh each item of N by itself, and swap the weights of 17 and 9017 in the second pass. The answer is 7069, not 7071.
3. **A first pass that's cut short is trusted.** After 9,000 rows of N, the whole of N is rejected, and only a new finder helps. After 100 rows that fit in the limit, the answer is 4791 at once, even with fingerprints.
4. **Lowering the limit partway through a pass first takes more memory.** Going from 10 million to 1,000, with 9 million Ints held, took the process from 74 MB through 391 MB to 2 MB.
5. **With Text items, the machine gets its memory back late.** After the same change with 9 million texts of 100 bytes, `held()` was 277, but the process had only gone from 1.2 GB to 1.0 GB. It still had that 3 seconds later, and was under 10 MB at my next look, 12 to 26 seconds after the call. A job that starts as soon as the call returns may not find the room.
6. **A brief dip in the limit lasts for the whole pass.** With a limit of 100,000, N takes one pass. Set 32 and then 100,000 again after 100 rows, and that pass only gives the bounds 4735 and 6355.
7. **An order that dodges the fixed seeds costs very many passes near the least memory.** With a limit of 32, a million items that converge on the median took 13 passes. Moving one item in each pass to where the pivot is drawn made that 1,875. Limits of 100 and 1,000 weren't affected.
8. **The demo takes a space between thousands for a weight.** The lines `1 000`, `2 500` and `3 250` have the median 2.

### What I tried
- 40,000 random searches against a full sort: ten orders, seven kinds of weights, many ties, the ends of Int, and up to 64 ranks of every kind. Limits changed at random between the least and the largest Int, among shuffled, short, misread and restarted passes. I checked each pass's bounds and candidates, and `held()` after each change.
- 18 types of item with changing limits, among them floats with NaNs, infinities and both zeros, those inside lists, records, Box and Frozen, and odd texts.
- Times and passes for 2 million items in nine orders with 1 to 100,000 ranks, and for weights that rise, fall or have a long tail. None took over 3 seconds.
- The demo on empty and odd files, the limits of Int and of the weights, a pipe, a link, a folder and odd file names.
- Each thing that README.md calls proved, against its claims.
