# Notes

## Rules that must always hold
1. **Order.** Items come out in time order. Ties follow the fixed feed order, and then the order in which they were pushed.
2. **No loss.** No item is lost or repeated. It comes out once, or it's handed back as late or as too far ahead. It's late only if it's behind the combined watermark.
3. **Jumps.** An item is too far ahead only if its feed has a `max_jump`, the front has moved, and the item is past the front by more than that plus the standstill. Such an item leaves no trace: every later answer is what it would have been had the item never been pushed.
4. **Release.** An item is released when every active feed has passed it, or when `max_wait` or `max_held` calls for it, and no sooner. Only a limit takes the combined watermark past an active feed, and only to one microsecond past the item that calls for it.
5. **The combined watermark** never goes backward, whoever joins or wakes up, and however the limits change. While a feed is idle, it never moves beyond one microsecond past the newest accepted item.
6. **Idling.** A feed is set aside only after it has been silent for its whole timeout, by the readings given to `tick`, and never for being paused or overtaken. One that resumes has its whole timeout, whatever paused or resumed it.
7. **Pausing** never stalls the merge. A feed is paused exactly when it's active and past the combined watermark, and either is more than its `max_lead` past it or has more than its `pause_above` of items held, counting only those accepted since it last joined. So the holdup is always free to send. There are two exceptions, during which no feed is paused: while every active feed is past the combined watermark, and from when `max_wait` releases an item until no active feed is behind the combined watermark or `max_wait` is removed. When either ends, the usual rules apply at once.
8. **Limits.** After every call, no held item's wait has reached `max_wait`, and at most `max_held` items are held. An item is held from when it's accepted until it's released, whatever has become of its feed. Its wait runs from the first tick after it was accepted to the latest one, counting only the ticks since `max_wait` was last none.
9. **Limits act last.** In every call the other rules act first, so a limit never changes the outcome of the push that sets it off, and `forced()` counts just the items that a limit then releases.
10. **The cost of what's used.** With limits, the average cost of a call grows only with the logarithm of the items, even if the caller is slow to take them, and memory doesn't grow with the number of ticks. `is_paused` and `status` take no longer when many items are held.
11. **The cost of what's unused.** `max_jump` doesn't slow a merge that doesn't use it. The limits, `pause_above`, and the rules for idle feeds and overtaking each slow such a merge by at most a few nanoseconds an item.

## Other rules
- A late item is a sign of life, and so is a declaration that doesn't move a watermark.
- `is_paused` is false for a feed that hasn't joined, and `status` is none.
- It takes two ticks to set a feed aside, even with an `idle_after` of 0s.
- An item is judged late by the combined watermark, and not by the last item that the caller took. So it can be late even if it would still have fitted after that one.
- When no feed is active, everything is released, even though an item within its feed's lag can then be late.
- A feed that joins or wakes behind the others holds them up. One that keeps sending heartbeats or late items and never catches up stalls the merge until the caller removes it, or sets a limit.
- Whether any feed is still behind, for rule 7, is judged as each call returns. So a spell without pauses goes on if a limit overtakes a feed in the very call with which the last one catches up, or is set aside.
- The readings given to `tick` are trusted. After one that's far in the future, no feed is set aside, no standstill grows and no wait starts or grows until the clock gets there. `max_held` still works.
