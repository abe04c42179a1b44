# feedmerge
feedmerge is a Stet package for programs that read several live feeds, such as sensors, logs or market data, and need them as one stream in time order. Each feed may be slightly out of order, run ahead of the others or go quiet. You push items in as they arrive, and take them out once nothing earlier is expected. The package does no input or output and reads no clock, so it fits into any loop.

## An example
Add the package with `stet add PATH/TO/THIS/FOLDER local/feedmerge`, put this in src/main.stet, and run `stet run`.

```stet
import local/feedmerge { Merger, Options }

fn main() {
  // These stand for two connections. Each number is an item's time, in seconds.
  var unread = Map<Text, Deque<Int>>()
  unread["north"] = Deque.of([2, 1, 20, 21])
  unread["south"] = Deque.of([3, 9, 4, 12])

  // Items may be 2 s out of order, and a feed should wait when it's over 5 s ahead.
  options = Options { watermark: :fixed_lag(2s), max_lead: 5s }
  var merger = Merger<Text, Int>.new()
  for feed in unread.keys() { merger.join(feed, options) }

  while not merger.feed_ids().is_empty() {
    for feed in merger.feed_ids() {
      if merger.is_paused(feed) { continue }
      if unread[feed].pop_front() is some(seconds) {
        outcome = merger.push(feed, Moment.from_seconds(seconds), seconds)
        if outcome is not :accepted { Console.print("handed back: {feed} {seconds}") }
      } else {
        merger.leave(feed)
      }
    }

    while merger.next() is some(item) { Console.print("{item.feed} {item.value}") }
  }
}
```
```text
handed back: south 4
north 1
north 2
south 3
south 9
south 12
north 20
north 21
```

Each feed has a *watermark*, a time before which nothing more is expected from it. Here it trails the feed's newest item by 2 s. The *combined watermark* follows the lowest of the active feeds' watermarks, and never goes backward. An item is *held* until the combined watermark is after its time, since until then another could tie with it. It's then *released*, and `next` takes it. An item that arrives behind the combined watermark is handed back as *late*, as south's 4 is.

With live feeds, you'll usually also want `idle_after` for a feed that goes quiet, `max_wait` for one that's stuck, and `max_jump` for times that you don't trust. They need you to call `merger.tick(Clock.monotonic())` regularly, even when nothing arrives. demo/main.stet is a fuller program, whose feeds pause, fall idle, wake up and leave.

## What's proved
The compiler proves these for every input. The sections after this one give the exact rules that they refer to. The claims about one call are in feedmerge.stet, and those about whole runs are in proved.stet.

- Items come out in order. Each accepted item comes out once, or is still in the merge, and `next` returns one whenever one has been released.
- An item is handed back unchanged, exactly when it's late or too far ahead. One that's too far ahead leaves no trace, and nor does a refused call. A call is refused only for the reasons under Calls.
- The combined watermark never goes backward, or beyond the latest declared time or one microsecond past the newest item, whichever is later. It moves as far as the active feeds allow, apart from the stop under Idle feeds, and only a limit takes it past one of them.
- A feed's watermark never goes backward, and is what its own declarations, items and options call for. A learned lag stays within its bounds, covers each disorder for `window` more items, and is no longer than `at_least` or the last two windows call for.
- Only a tick sets a feed aside, and it does so exactly when a silence that an earlier tick found has lasted for the feed's whole `idle_after`. No silence is timed while a feed is paused.
- A feed is paused exactly as Pausing says, with both exceptions. The holdup is the slowest active feed, and is never paused.
- After every call, both limits are met. A limit releases only what it has to, and `forced()` counts exactly that. If you tick just after an item is accepted and leave the limits alone, a tick that's `max_wait` later finds it released, whatever the feeds do.
- An item isn't too far ahead just after its time was declared. Nor is the first one after a quiet spell in which the front didn't move, if it's past the last accepted item by no more than the time between the spell's first and last ticks.
- A call for one feed leaves the others as they were, except that a pause ends a silence. `status`, `is_paused`, `size` and `feed_ids` agree with all of these rules.

The proofs cover calls that return, and rely on the claims of Stet's standard library. They take your declarations, your clock and any timestamp that isn't too far ahead as given, so they don't promise that a true item is accepted. They say nothing about speed or memory. Whole runs are proved for Int ids and values, and single calls for Int, Text or both. Other types run the same code, and your own release proves some of the claims again for them, as slow/user_types.sh tries with a few.

The bounds on options and limits are checked at run time. So are the counters of items, which would take more than 2^56 items to overflow.

### What's only tested
- Runs with Text and compound ids, and exactly when a disorder is forgotten, are compared with a slow model (tests/model.tests). That also tries values at the ends of their ranges, and a clock that goes backward.
- A reader who obeys the pauses gets to the end of every feed, and a stuck feed only delays that reader by `max_wait` (tests/pausing.tests).
- Confirming a jump gets the items accepted, and not late (tests/jumping.tests).
- The defaults are as given below, and the example prints what's shown (test/readme.sh).
- Calls stay cheap with many feeds or items (tests/scale.tests), and the memory for `max_wait` and `pause_above` is bounded (parts/limiter.tests and parts/tally.tests).

## Calls
A `Merger<Id, T>` holds values of any type T. A feed's Id can be a Text, an Int or any other ordered key. Items with the same time come out in the order of their feeds' ids, and then in the order they were pushed. Times are Moments, which count microseconds.

| Call | What it does |
|-|-|
| `join(id, options)` | It adds a feed, which the combined watermark then waits for. Join all the feeds that you know of before you push. |
| `leave(id)` | It removes a feed that has ended. Its items still come out in their turn. |
| `push(id, time, value)` | It returns `:accepted`, or hands the item back as `:late(item)` or `:too_far(item)`. |
| `declare(id, time)` | It raises a feed's watermark, and is always believed. It works for any feed, so it's also a heartbeat. |
| `tick(now)` | It gives the merge a reading of the clock, and is ignored if an earlier tick had a later one. |
| `set_limits(limits)` | It replaces both of the merge's limits, which take effect at once. |
| `next()` | It takes the next released item, which has a `feed`, a `time` and a `value`. |
| `is_paused(id)` | It says whether to stop reading a feed for now. |
| `holdup()` | It names the active feed with the lowest watermark. |
| `status(id)` | It gives a feed's `state` (`:running`, `:paused` or `:idle`), `watermark` and `lag`. |
| `feed_ids()`, `size()` | They list the feeds, and count the items that haven't been taken. |
| `forced()` | It counts the items that a limit has released since the merge began. |
| `watermark` | This is the combined watermark, at first `beginning_of_time`. Once `next` returns none, no earlier item will come out. |

`leave`, `push` and `declare` fail with `:unknown_feed` if the feed hasn't joined, and `join` fails with `:already_joined` if it has. `push` fails with `:time_out_of_range` for an item at the very last Moment, some 18,000 years from now, since no watermark could pass it.

**Read the clock as you call `tick`,** and not before a wait. An old reading can cut a feed's timeout, or an item's wait, short by its age.

## A feed's options
The watermark is `:declared` by default, and the other options are off. A negative duration or count, a `window` below 1 or an `at_least` above `at_most` is a bug in the caller, and panics, both here and in `Limits`.

| Option | Meaning |
|-|-|
| `watermark: :declared` | Only `declare` moves the feed's watermark. |
| `watermark: :fixed_lag(5s)` | It also trails the feed's newest item by that much. |
| `watermark: :learned(Learning { at_most: 1m })` | It trails by the worst recent *disorder*, which is how far an item, even a late one, is behind the feed's newest. That lag is kept between `at_least` (0s by default) and `at_most`. A disorder is remembered for one to two times `window` items (1,000 by default). |
| `idle_after: 30s` | The feed is set aside after this much silence (see Idle feeds). |
| `max_lead: 5m` | The feed is paused when it's more than this far ahead (see Pausing). |
| `pause_above: 10_000` | The feed is paused when more than this many of its items are held (see Pausing). |
| `max_jump: 10m` | An item that leaps further ahead than this is handed back (see Wrong timestamps). |

## Idle feeds
A feed is *active* unless it has been set aside as *idle*. Its silence is timed from the first tick that finds it, and a push, a declaration or a pause ends it. An idle feed isn't waited for, and wakes when it next pushes or declares, so keep reading it.

Since it may wake, the combined watermark goes no further than one microsecond past the newest item ever accepted while any feed is idle. So one feed can declare "closed until Monday", and a short silence of another won't make that one's items late until then. When every feed is idle or has left, it moves to that point, and all the items are released.

- **Declarations alone can't move the combined watermark past that point until the idle feeds wake or leave.** If you use `watermark` to close windows of time, or declare it to another merge, have a feed that won't be back `leave`, or `declare` for it.
- **A feed that you don't read looks silent.** If your own loop has been held up, push what has arrived from every feed that isn't paused before you tick.
- **Paused feeds that have died time out one after another,** since each one's timeout only starts when it resumes. Eight of them can hold their items for eight timeouts. Have a feed `leave` when you know that it's gone, or set a `max_wait`.

## Pausing
Pausing keeps the number of held items low without making any late, because the fast feed's items wait at their source. A feed is paused while it's active and past the combined watermark, and either of these is true:

- It's past by more than its `max_lead`. So at the start it waits until every active feed has a watermark.
- More than its `pause_above` of its own items are held. This catches a burst of many items in a short span of time. Only those accepted since it last joined count.

There are two exceptions, during which no feed is paused. When either ends, the usual rule applies at once.

- The first is while every active feed is past the combined watermark, which an idle feed is keeping back. No item is held then.
- The second is from when `max_wait` releases an item until no active feed is behind the combined watermark, or you remove `max_wait`. Otherwise the feeds that work would be left unread for the sake of one that's stuck. A feed that's level isn't behind. Neither `max_held` nor a feed that joins or wakes starts such a spell, though they can prolong one.

Pausing has these costs:

- **It isn't a hard bound.** A paused feed's pushes are still accepted. A feed that the merge is waiting for is never paused, since that would stall it, so a feed can go over its `pause_above` by what it sends within its lag, or between its declarations. A `:declared` feed has to declare as it goes, or it's never paused. For a hard bound, set a `max_held` that's well above the sum of the feeds' counts. Without one, nothing limits how many items are held.
- **During the second exception, only the limits bound what's held.** A fast feed can pile up all that it sends in one `max_wait`. Set a `max_held` if that could be too much.
- **A count below what a feed sends within its lag makes feeds take turns,** an item or two at a time. Choose a count well above that, or ask `is_paused` again after each push, and not once a tick.

## Limits
A feed that's alive but behind holds everything up. `set_limits(Limits { max_wait: 2m, max_held: 100_000 })` bounds that for the whole merge, by letting that feed's items be late. The limits cover every held item, whether its feed is running, paused, idle or gone. Each is off by default.

| Limit | Meaning |
|-|-|
| `max_wait` | An item's *wait* runs from the first tick after it was accepted to the latest one. When a held item's wait reaches this, the combined watermark moves to one microsecond past its time. That releases every earlier item too, however briefly it has waited. |
| `max_held` | While more items than this are held, the combined watermark moves to one microsecond past the earliest. Items with the same time go together, even if that leaves fewer. A push is never refused for this, but its own item may be released at once. |

In every call the other rules act first, and a limit releases only what's left. A feed that's overtaken keeps its own watermark and lag, isn't set aside for it, and can still be the holdup.

You can change the limits at any time, so you can catch up on history without them and then turn them on. Only ticks made while there's a `max_wait` start a wait. Changing it keeps the waits so far, and removing it forgets them. Loosening a limit takes nothing back.

- **A limit can't tell a slow feed from a fast one.** One fast clock, or a wrong time that's believed, can make the *other* feeds' items late, even while they're active. `max_jump` guards against a wild time, and a rising `forced()` tells you that a limit is at work.
- **A limit can overtake a paused feed.** The items that you left unread can then be late, even though the feed sent them on time. If that's worse than holding them, give that feed no `max_lead` or `pause_above`, or keep pushing its items while it's paused.
- **The interval between ticks adds to `max_wait`, up to twice,** since it takes one tick to start a wait and another to end it. With a tick each second and a `max_wait` of 2.5 s, an item can be held for up to 4 s. With no ticks, `max_wait` does nothing.
- **`max_held` doesn't count released items.** They take memory until you call `next`.

## Wrong timestamps
Without a `max_jump`, an item from the year 3000 is believed, and can keep its feed paused. Once no other active feed holds the combined watermark back, or the item has waited for `max_wait`, the combined watermark can follow it, and then everything is late. **So give a `max_jump` to every feed whose times you don't trust,** since one without it can do that to them all.

- The *front* is the latest time that any feed has had accepted or has declared, including feeds that have left. While it's still at `beginning_of_time`, no item is too far ahead.
- Its *standstill* runs from the first tick after it last moved to the latest one. This lets live feeds carry on after a quiet night, as long as you tick.
- An item's *allowance* is its feed's `max_jump` plus the standstill. If it's past the front by more than that, it's *too far ahead*. Pushing it changes nothing and isn't a sign of life, and you may push it again later.

**To confirm a real jump,** take the true items that were handed back, from every feed. `declare` the *earliest* one's time for its feed, and push them all again in time order, before any newer ones. If one is still too far ahead, declare its time too, and go on from it. They're then all accepted, unless a limit makes one late. Don't declare the current time, since a declaration raises the feed's watermark, and can make every item before it late. If that feed may yet send something earlier, you can declare up to `max_jump` before the item.

No rule can always tell a wrong time from a true one, so these can still happen:

| What happens | What it does | What you can do |
|-|-|-|
| The first item after a quiet night is a delayed one. | Any move of the front ends its standstill, however small. Every live item is then too far ahead, and ticking won't cure that. | Confirm the jump. |
| One feed's link is slower than `max_jump`, and another was quiet. | The slow feed keeps moving the front, so there's no standstill, and the punctual feed's items are all too far ahead. | Make `max_jump` longer than the difference between the feeds' delays. If it has already happened, confirm the jump. |
| A wrong time is within the allowance. | It moves the front, and true items can be late until they reach it. | Keep `max_jump` close to the longest true step, counting any difference between the feeds' clocks. A standstill widens the allowance, so for a tighter check, compare times with a clock that you trust before you push. |
| A feed declares far ahead, as in "closed until Monday". | That moves the front, so every earlier time gets through, from any feed, even if that one leaves. | Have a feed that closes `leave` instead, and `join` again when it opens. Or compare times with a clock that you trust. |
| The merge's very first time is far too early. | True items come back as too far ahead. | Before the first push, declare a starting time that you trust, no later than the earliest item that you expect. If it has already happened, confirm the jump. |
| The merge's very first time is far too late. | Everything can be late from then on. | Declare such a starting time. If it has already happened, have every feed leave, take the remaining items, and start a new Merger. |

## Speed and memory
A push or a `next` takes time in proportion to the logarithm of the items that haven't been taken. With limits that's an average, since one call can release many items. `is_paused` and `status` take the same time however many are held. In bench/main.stet, an item takes about 0.1 µs or less with 8 feeds, and 0.4 µs with half a million items held. When a limit releases every item and none is taken, it's 0.1 to 0.2 µs.

`tick`, `holdup` and `leave` look at every feed. Other calls only do so when a feed catches up with the combined watermark, or an exception to pausing may have ended. **So feeds that take strict turns can cost time in proportion to their number, for every item,** which is 1 µs with 1,000 feeds. With thousands of them, push several of a feed's items before you go on to the next.

For a feed with a `pause_above`, the merge keeps up to that many times plus one, and no more than the feed has ever had held at once. A push also takes time in proportion to the logarithm of that number. That adds up to 50 ns with a count of 100, and about doubles the time with half a million items held and counted. `max_wait` keeps at most one small record for each item that was held at the latest tick, however often you tick.
