# Notes

## Open questions about the spec
- **What is "the released position"?** It's taken to be the combined watermark, and not the last item that the caller took. So the watermark is a promise that a reader can close a window on, and lateness doesn't depend on how promptly items are taken. The price is that an item is late even if it could still have fitted after the last one taken.
- **What happens when no feed is active?** "All active feeds have passed them" is then true of every item, so all are released, and the combined watermark moves just past the newest. Otherwise a quiet night would strand the last items. The price is that older items that come after the silence are late.
- **Does a feed that joins or wakes behind the others hold them up?** Yes. It's active, so the combined watermark stays where it is until the feed catches up.
- **Should a timestamp far in the future be believed?** It is, since the spec gives no limit and feeds may be replayed at any speed. If the other feeds then fall silent or leave, the combined watermark follows it and all later items are late. README.md tells callers to check timestamps that they don't trust.
- **What if the clock given to `tick` goes backward?** The earlier reading is taken to be stale, as when a task reads the clock and then waits for its turn, and that tick is ignored. Otherwise a silence could be timed from before the feed was last heard, against rule 5. The price is that after one reading far in the future, no feed is set aside until the clock gets there.

## Rules that must always hold
1. Items come out in time order. Ties follow the fixed feed order, and then the order in which they were pushed.
2. No item is lost or repeated. It comes out once, or it's handed back as late, and it's late only if it's behind the released position.
3. An item is released when every active feed has passed it, and no sooner.
4. The combined watermark never goes backward, whoever joins or wakes up.
5. A feed is set aside only after it has been silent for its whole timeout, and never for being paused.
6. Pausing never stalls the merge: the feed that's named as holding things up is free to send.

## Other rules
- A call that's refused changes nothing, and isn't a sign of life from its feed.
- An item at the very last Moment, some 18,000 years from now, is refused, since no watermark could pass it.
- Any push or declaration is a sign of life, even a late item or a watermark that doesn't move.
