# Reviews

## 2027-01-09, at f5a30f6
I found one bug, which is about time. I saw no wrong answer, lost progress or panic.

### Bug: with many ranks, changing the limit often turns seconds into minutes
**Input.** The ranks are `:quantile(i, 1000)` for i from 1 to 999, and the limit is 100,000. Each pass is this, in a program from `stet build`:

```stet
for row in 0..16_000_000 {
  finder.set_memory_limit(100_000 + row % 2)
  finder.add(row * 7919 % 16_000_000)
}
```

**The right answer.** It should take seconds. The ticket lets me change the limit "as often as I like", README.md says so too, and it called frequent changes cheap. test/importer.sh changes the limit at every item of a stream this long, but with one rank. A caller who works out the limit from a budget in bytes and the mean size of an item so far could make such calls.

**What it did.** The answers and the number of passes were right, but it took 192 seconds.

| Ranks, evenly spaced | Without the calls | With them |
|-:|-:|-:|
| 1 | 0.8 s | 1.2 s |
| 99 | 0.8 s | 13 s |
| 999 | 1.4 s | 192 s |

With 9,999 ranks, a limit of 400,000 and 4 million scattered items, I stopped it after 200 seconds. Without the calls, that took 0.8. A limit that falls by one at each item is as slow. Setting the same limit again, or changing it at every thousandth item, costs little.

### Gaps for the owner to decide
Each of these could hurt a user. README.md names all but 5 and 8. N is `row * 7919 % 10000` for rows 0 to 9,999, and the rank is the low median.

1. **Without fingerprints, a misread gives a wrong answer with no warning.** With a limit of 1,000, read N, and then N with 17 misread as 9017. The answer is 5000, not 4999, and a good read is then rejected.
2. **So do weights that change places, if the fingerprint is only the item.** Weigh each item of N by itself, and swap the weights of 17 and 9017 in the second pass. The answer is 7069, not 7071.
3. **A first pass that's cut short is trusted.** After 9,000 rows of N, the whole of N is rejected, and only a new finder helps. After 100 rows that fit in the limit, the answer is 4791 at once, even with fingerprints.
4. **Lowering the limit partway through a pass first takes more memory.** Going from 10 million to 1,000, with 9 million Ints held, took the process from 74 MB through 391 MB to 2 MB.
5. **With Text items, the machine gets its memory back late.** After the same change with 9 million texts of 100 bytes, `held()` was 277, but the process had only gone from 1.2 GB to 1.0 GB. It still had that 3 seconds later, and was under 10 MB at my next look, 12 to 26 seconds after the call. A job that starts as soon as the call returns may not find the room.
6. **A brief dip in the limit lasts for the whole pass.** With a limit of 100,000, N takes one pass. Set 32 and then 100,000 again after 100 rows, and that pass only gives the bounds 4735 and 6355.
7. **An order that dodges the fixed seeds costs very many passes near the least memory.** With a limit of 32, a million items that converge on the median took 13 passes. Moving one item in each pass to where the pivot is drawn made that 1,875. Limits of 100 and 1,000 weren't affected.
8. **The demo takes a space between thousands for a weight.** The lines `1 000`, `2 500` and `3 250` have the median 2.

### What I tried
- 40,000 random searches against a full sort: ten orders, seven kinds of weights, many ties, the ends of Int, and up to 64 ranks of every kind. Limits changed at random between the least and the largest Int, among shuffled, short, misread and restarted passes. I checked each pass's bounds and candidates, and `held()` after each change.
- 18 types of item with changing limits, among them floats with NaNs, infinities and both zeros, those inside lists, records, Box and Frozen, and odd texts.
- Times and passes for 2 million items in nine orders with 1 to 100,000 ranks, and for weights that rise, fall or have a long tail. None took over 3 seconds.
- The demo on empty and odd files, the limits of Int and of the weights, a pipe, a link, a folder and odd file names.
- Each thing that README.md calls proved, against its claims.

## 2027-01-09, second review, at 80514ce
I looked where the review above didn't. I found one more bug about time, and saw no wrong answer, lost progress or panic. The code hasn't changed since that review, so its bug is still open.

### Bug: with many ranks, asking `held()` at each item turns seconds into minutes
**Input.** The ranks are `:quantile(i, 1000)` for i from 1 to 999, and the limit is 100,000 and never changes. Each pass is this, in a program from `stet build`:

```stet
for row in 0..16_000_000 {
  finder.add(row * 7919 % 16_000_000)
  peak = max(peak, finder.held())
}
```

**The right answer.** It should take seconds. README.md lists `held()` beside `count` and `passes`, and doesn't say that it costs more. Asking at each item is how a caller learns the most that was held, and how the project's own tests check the limit.

**What it did.** It ended normally, with the right median, but took 129 seconds. A caller who asks only now and then won't notice.

| Ranks, evenly spaced | Without `held()` | With it |
|-:|-:|-:|
| 1 | 0.9 s | 0.9 s |
| 99 | 1.0 s | 7 s |
| 999 | 1.2 s | 129 s |

### More gaps for the owner to decide
The rank is the low median, and N is as above.

9. **Without fingerprints, a replay can contradict a bracket's `candidates` and be accepted.** With a limit of 1,000, N gives the bounds 4989 and 5013, with at most 30 items between them. A second pass of 10,000 copies of 5000 is then accepted, with the answer 5000. This is gap 1 at its worst: a wholly different stream gets through, though the progress that I was shown rules it out.
10. **Falling weights can take over twice the passes in README.md's tables.** For rows 0 to n - 1, with n at 16 million, the item is `row / 2` in even rows and `n - row / 2` in odd ones, and its weight is `1 << (32 - row * 32 / n)`. The limits 100,000, 1,000 and 32 took 4, 9 and 49 passes, where README.md's worst are 2, 4 and 22. The order is contrived, but takes no knowledge of the seeds.
11. **Texts that get longer through the stream take more of the machine than README.md says to allow.** I fed 20 million texts that grow steadily from 13 bytes to 1,000, with a limit of 1,048,594. The figure allows 1.22 GB if all are of the longest, and the process reached 1.55 GB. README.md only says near its end that the figure leaves out the allocator's overhead. Ints, and texts that all have 100 bytes, stayed within their figures.

### What I tried
- The tickets' promise that older programs behave as before. 6,000 random searches gave the same outcomes and `held()` at every pass as they did before fingerprints, before weights and before changes of the limit. Sixteen timed searches showed no clear slowdown, on a noisy machine.
- 2,880 searches over 24 kinds of item, each checked by counting, in a program that also releases. Among them were `()`, Bool, i8, u64, i128, Char, times, dates, Decimal, refined types, texts with NULs or long prefixes, and lists of bytes.
- 990 searches of a million items against a full sort: 11 orders, 9 kinds of weights, and up to 5,000 ranks that are adjacent, bunched or all in one tail.
- The heap's peak for Text, F64, i128 and tuples, with 300 ranks and with limits up to a million. It stayed within README.md's figures.
- Texts of 2 MB, and 60,000 texts that each begin with all the shorter ones. Those took 37 seconds when they all fit in the limit, and 3 with a limit of 1,000.
- Eight tasks that feed one finder and change its limit, and README.md's three examples, released with and without `must only panic explicitly`.
- The demo on a file that's cut short, replaced or removed as it's read, one that gets the demo's own output, one joined to itself, a byte-order mark, and a name that isn't UTF-8.
