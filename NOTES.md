# Notes

## Open questions about the spec
- **What is "the released position"?** It's taken to be the combined watermark, and not the last item that the caller took. So the watermark is a promise that a reader can close a window on, and lateness doesn't depend on how promptly items are taken. The price is that an item is late even if it could still have fitted after the last one taken.
- **What happens when no feed is active?** "All active feeds have passed them" is then true of every item, so all are released, and the combined watermark moves just past the newest. Otherwise a quiet night would strand the last items. The price is that items up to that time are late if they come after the silence, even within their feed's lag. The alternative is to hold the last items until a feed wakes.
- **Does a feed that joins or wakes behind the others hold them up?** Yes. It's active, so the combined watermark stays where it is until the feed catches up. One that keeps sending heartbeats or late items and never catches up stalls the merge until the caller removes it. The alternative is to count only progress as a sign of life.
- **Should a timestamp far in the future be believed?** It is, since the spec gives no limit and feeds may be replayed at any speed. A feed with a lag and a `max_lead` then stays paused. If the other feeds fall silent even once, or leave, the combined watermark follows it and all later items are late, for good. README.md tells callers to check timestamps that they don't trust. The alternative is an option that refuses a jump beyond some limit.
- **Is a feed "far ahead" by its watermark, or by its items?** By its watermark. So a `:declared` feed that pushes without declaring is never paused, and its items pile up. The alternative is to go by its newest item, except while the merge is waiting for it.
- **What if the clock given to `tick` goes backward?** The earlier reading is taken to be stale, and that tick is ignored. Otherwise a silence could be timed from before the feed was last heard, against rule 5. The price is that after one reading far in the future, no feed is set aside until the clock gets there.
- **Should the package read the clock itself?** It doesn't, so it needs no permissions and can replay a recording. But then it can't recognize a stale reading that doesn't go backward, as when a lone timer task reads the clock and waits for its turn. That cuts a timeout short by the length of the wait.

## Rules that must always hold
1. Items come out in time order. Ties follow the fixed feed order, and then the order in which they were pushed.
2. No item is lost or repeated. It comes out once, or it's handed back as late or as too far ahead. It's late only if it's behind the released position. It's too far ahead only if the front has moved, and the item is past it by more than its feed's `max_jump` plus the standstill.
3. An item is released when every active feed has passed it, and no sooner.
4. The combined watermark never goes backward, whoever joins or wakes up.
5. A feed is set aside only after it has been silent for its whole timeout, by the readings given to `tick`, and never for being paused.
6. Pausing never stalls the merge: the feed that's named as holding things up is free to send.
7. An item that's handed back as too far ahead leaves no trace: every later answer is what it would have been had the item never been pushed.
8. A merge in which no feed has a `max_jump` believes every item, and isn't slowed by that option.

## Other rules
- A call that's refused changes nothing, and isn't a sign of life from its feed.
- A late item is a sign of life, and so is a declaration that doesn't move a watermark. An item that's too far ahead isn't.
- `is_paused` is false for a feed that hasn't joined, and `status` is none.
- It takes two ticks to set a feed aside, even with an `idle_after` of 0s.
