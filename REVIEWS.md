# Reviews

## 2027-01-07, after `pause_above` (9a4f98d)
**No bug found.** Every answer followed the rules as they're written. But two of those rules can cost a caller true items in ways that README.md didn't mention, and they're the first two decisions below.

### What I tried
All of it was through callers outside the project, which added the package with `stet add`.
- 1.2 million random calls gave the same answers as a model of my own. They had up to 12 feeds with Text ids, every option and limit, many ties, feeds that rejoin, stale ticks, and times at both ends of the range.
- A reader that obeys the pauses, with bursts, slow links, limits and a quiet night.
- `stet release` of README.md's example, and of eight more pairs of types, including a record as an id and a value that can't be copied. All passed.
- Time and memory. Values of 1 MB cost no more than values of one byte. Rising, falling and equal times all took under 1 µs an item, in runs of 2 million. Memory stayed under 15 MB through 50 million items and ticks, and through 10 million feeds that joined and left.

### For the owner to decide
The worst is first. Times are in seconds, and feeds have a fixed lag of 0 unless it says otherwise.

1. **After a quiet night, one delayed item can make `max_jump` turn every live item away, for good.**
   - a and b have a `max_jump` of 60. a pushes 10. Ticks at 0 and 28,800. b delivers 11, which it had kept since the evening: accepted. a pushes the true time, 28,810: too far. A day later, after ticks at 28,801 and 115,200, a pushes 115,210: still too far.
   - b's item ends the standstill, and the new one never catches up with the live times. A declaration of 11 ends it too. Declaring a current time gets the merge going again.
   - With README.md's options and a tick each second, all 172,800 items of the next day were handed back, and both feeds ended up idle. Without b's one item, all were accepted.
   - This is exactly the rule that the ticket for `max_jump` gave, but not its aim, that "live feeds carry on by themselves after a quiet night". Should a small step of the front use up the whole standstill?
2. **With a `max_wait`, obeying a pause can make a punctual feed's items late.**
   - `max_wait` is 10, a has a `pause_above` of 1, and b is silent. a pushes 1 and 2, and is paused, so its 3 is left unread. c pushes 5. After ticks at 0 and 10, a resumes and pushes 3: late.
   - I tried the ticket's burst (a sends 3,000 items in 10 s, and b's link is 20 s slow), with that `max_wait` and a third feed that sends every 8 s. With no pausing, none of a's items was late. With a `pause_above` of 1,000, 399 were, and with a `max_lead` of 3 instead, 1,523.
   - Should a limit overtake a feed that's only behind because the merge paused it?
3. **`pause_above` does nothing about a burst that fits within the feed's lag, or between its declarations.** This is the open question in NOTES.md. In the ticket's burst with a count of 1,000, the most held was 1,002 with a lag of 2, but 3,003 with a lag of 10, and 3,110 for a feed that never declared. I agree that pausing such a feed would stall the merge.
4. **Feeds that take strict turns cost time in proportion to their number,** as README.md says. An item took 1.3 µs with 1,000 feeds, and 80 µs with 50,000. Ticking after each push, as the example does, took 4 µs with 1,000 feeds, or 12 µs with `pause_above`. That only matters well beyond the spec's "several" feeds.

I also tried these gaps, which README.md or NOTES.md names and tests/tradeoffs.tests records as accepted. Each can hurt, and behaves as described:
- One wild time from a feed with no `max_jump` makes every feed's items late once its `max_wait` is over.
- A wrong first time makes the true ones late, or too far ahead.
- A wrong time within the allowance makes true ones late, and after a quiet night it can be a whole night ahead.
- One tick far in the future turns off `idle_after` and `max_wait`, with no sign.
- Without a limit, a feed that repeats a stuck time stops the output.
- After every feed was idle, an item within its feed's lag can be late.

## 2027-01-07, a second look (6fd89af)
**No bug found in the code.** But README.md gives one piece of advice that loses items, and there are four more things for the owner to decide. Times are in seconds, and feeds have a fixed lag of 0 unless it says otherwise.

### What I tried
I looked where the review above didn't, again through callers outside the project.
- The types that the proofs leave out. The same 120,000 random calls gave the same answers for 20 choices of types, including Char, u64, i128, List, Box, Decimal and odd Texts as ids, and `()`, an optional and a variant as values. Optimized, development, JavaScript and Wasm builds all agreed.
- Merges fed into a merge, with pauses obeyed and copies taken midway. 500 runs matched a plain sort. Eight tasks that shared one merge lost nothing, and kept the order.
- What unused options cost, against the commits before each of the last three tickets, with Int and Text ids and 8 or 100 feeds. Each added a few nanoseconds an item, or was within the noise.
- In a user's project, `stet prove deps` passes, and so does a release under `must only panic explicitly`. One under `must not panic` is refused, for the counters' overflow checks that README.md mentions.
- README.md's cures, followed to the letter, and hours or days of simulated traffic with its options.

### A mistake in README.md
**"Declare a current time that you trust, and push those items again" can make those items late.** That's its cure for a standstill that ended too soon.
- a and b have a `max_jump` of 60 and an `idle_after` of 30. a pushes 10. Ticks at 0 and 28,800. b pushes 11. a pushes 28,810 and 28,850, each followed by a tick at that time: both too far. a declares the current time, 28,860, and pushes both again.
- The advice leads a reader to expect both to be accepted. Both are late, which is right by the rules. Declaring 28,810 instead gets both accepted.
- README.md warns just above that a declaration raises the watermark, but this sentence goes against that warning.

### For the owner to decide
The worst is first. Each follows the rules as they're written.

1. **A true declaration far ahead, such as "closed until Monday", lets one short silence make every other feed late until then.**
   - a and b have an `idle_after` of 30, and b has a `max_lead` of 300. a pushes 10. b declares 200,000. After ticks at 0 and 30, the combined watermark is 200,000, though the newest item is 10. a pushes 41: late.
   - With README.md's options and an item a second, one silence of 40 s made all of a's 82,760 remaining items that day late. If b just fell silent without declaring, none was.
   - Such a declaration also stops `max_jump` from guarding any feed until that time, even if b leaves. With a `max_jump` of 60, a pushes 10, and 150,000 is too far. Once b has declared 200,000 and left, 150,000 is accepted, and a's 11 is late.
   - No time here is wrong, and README.md only warns about wrong ones. While a feed is idle, should a declaration take the combined watermark past the newest item?
2. **While a feed is stuck, a pause defeats `max_wait`, and the output falls behind without end.**
   - `max_wait` is 10, a has a `pause_above` of 1, and b is silent. a sends an item each second, there's a tick each second, and the reader obeys the pauses. Only two items get through in each 11 s, so at 100 the newest to be released is 17.
   - With README.md's options and limits, a sent 300 items a second while b repeated a stuck time. After an hour, the output was 43 minutes old, and 779,970 items were unread at the source. Without `pause_above`, it was 2 minutes old. A `max_lead` of 30 s, at an item a second, also left it 43 minutes old.
   - Nothing is late, and no held item waits too long. But a stuck feed is what `max_wait` was added for, and README.md doesn't say that the two together cap a feed's rate. Should a feed be paused for a holdup that a limit has already overtaken?
3. **A slow link can make `max_jump` shut out the punctual feed for good.** This is the first decision above, but it needs no quiet night, and the merge looks healthy.
   - With README.md's options, a and b each send an item a second, and b's arrive 15 minutes after their times. All of a's are accepted until it's quiet for 20 minutes. After that, all 81,600 of its items that day were too far ahead, while b's kept coming out.
   - b has become the front and keeps moving it, so there's no standstill. With a delay of 500 s, none was turned away.
   - README.md says to count "any difference between the feeds' clocks" in `max_jump`. The difference between their delays counts too.
4. **Paused feeds that have died time out one after another.** Eight feeds with an `idle_after` of 30 push 0, 10 and so on to 70, and all fall silent. With a tick each second they're all idle at 30, but with a `max_lead` of 5, not until 247. That follows from rule 5, and only delays items.
