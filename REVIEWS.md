# Reviews

## 2027-01-07, after `pause_above` (9a4f98d)
**No bug found.** Every answer followed the rules as they're written. But two of those rules can cost a caller true items in ways that README.md didn't mention, and they're the first two decisions below.

### What I tried
All of it was through callers outside the project, which added the package with `stet add`.
- 1.2 million random calls gave the same answers as a model of my own. They had up to 12 feeds with Text ids, every option and limit, many ties, feeds that rejoin, stale ticks, and times at both ends of the range.
- A reader that obeys the pauses, with bursts, slow links, limits and a quiet night.
- `stet release` of README.md's example, and of eight more pairs of types, including a record as an id and a value that can't be copied. All passed.
- Time and memory. Values of 1 MB cost no more than values of one byte. Rising, falling and equal times all took under 1 µs an item, in runs of 2 million. Memory stayed under 15 MB through 50 million items and ticks, and through 10 million feeds that joined and left.

### For the owner to decide
The worst is first. Times are in seconds, and feeds have a fixed lag of 0 unless it says otherwise.

1. **After a quiet night, one delayed item can make `max_jump` turn every live item away, for good.**
   - a and b have a `max_jump` of 60. a pushes 10. Ticks at 0 and 28,800. b delivers 11, which it had kept since the evening: accepted. a pushes the true time, 28,810: too far. A day later, after ticks at 28,801 and 115,200, a pushes 115,210: still too far.
   - b's item ends the standstill, and the new one never catches up with the live times. A declaration of 11 ends it too. Declaring a current time gets the merge going again.
   - With README.md's options and a tick each second, all 172,800 items of the next day were handed back, and both feeds ended up idle. Without b's one item, all were accepted.
   - This is exactly the rule that the ticket for `max_jump` gave, but not its aim, that "live feeds carry on by themselves after a quiet night". Should a small step of the front use up the whole standstill?
2. **With a `max_wait`, obeying a pause can make a punctual feed's items late.**
   - `max_wait` is 10, a has a `pause_above` of 1, and b is silent. a pushes 1 and 2, and is paused, so its 3 is left unread. c pushes 5. After ticks at 0 and 10, a resumes and pushes 3: late.
   - I tried the ticket's burst (a sends 3,000 items in 10 s, and b's link is 20 s slow), with that `max_wait` and a third feed that sends every 8 s. With no pausing, none of a's items was late. With a `pause_above` of 1,000, 399 were, and with a `max_lead` of 3 instead, 1,523.
   - Should a limit overtake a feed that's only behind because the merge paused it?
3. **`pause_above` does nothing about a burst that fits within the feed's lag, or between its declarations.** This is the open question in NOTES.md. In the ticket's burst with a count of 1,000, the most held was 1,002 with a lag of 2, but 3,003 with a lag of 10, and 3,110 for a feed that never declared. I agree that pausing such a feed would stall the merge.
4. **Feeds that take strict turns cost time in proportion to their number,** as README.md says. An item took 1.3 µs with 1,000 feeds, and 80 µs with 50,000. Ticking after each push, as the example does, took 4 µs with 1,000 feeds, or 12 µs with `pause_above`. That only matters well beyond the spec's "several" feeds.

I also tried these gaps, which README.md or NOTES.md names and tests/tradeoffs.tests records as accepted. Each can hurt, and behaves as described:
- One wild time from a feed with no `max_jump` makes every feed's items late once its `max_wait` is over.
- A wrong first time makes the true ones late, or too far ahead.
- A wrong time within the allowance makes true ones late, and after a quiet night it can be a whole night ahead.
- One tick far in the future turns off `idle_after` and `max_wait`, with no sign.
- Without a limit, a feed that repeats a stuck time stops the output.
- After every feed was idle, an item within its feed's lag can be late.
