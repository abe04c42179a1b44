# feedmerge
A Stet package that merges live, slightly disordered feeds into one stream in time order.

Each feed has a *watermark*, a time before which nothing more is expected from it. The *combined watermark* follows the lowest of the active feeds' watermarks, and never goes backward. Items before it are released, and an item that arrives behind it is handed back as late. While a feed is idle, it stops just past the newest item. Two optional limits can take it past a feed that's behind. The package does no input or output and reads no clock, so it fits into any loop.

Add it with `stet add PATH/TO/THIS/FOLDER local/feedmerge`, and then:

```stet
import local/feedmerge { Learning, Limits, Merger, Options }

fn main() {
  options = Options {
    watermark: :learned(Learning { at_least: 2s, at_most: 1m }),
    idle_after: 30s,
    max_lead: 5m,
    pause_above: 10_000,
    max_jump: 10m,
  }

  // Feeds are named by a Text here, and the values are Ints. Join them all before you push.
  var merger = Merger<Text, Int>.new()
  for feed in ["north", "south"] { merger.join(feed, options) }

  // Rather than wait without end for a feed that's behind, let its items be late.
  merger.set_limits(Limits { max_wait: 2m, max_held: 100_000 })

  // A starting time that you trust gives max_jump something to judge the first item by.
  merger.declare("north", Moment.from_seconds(0))

  arrivals = [
    ("north", 11), ("south", 10), ("north", 10), ("north", 99_000_000_000),
    ("south", 15), ("north", 14), ("south", 3),
  ]
  for value, (feed, seconds) in arrivals {
    // A live program would leave a feed unread while merger.is_paused(feed).
    match merger.push(feed, Moment.from_seconds(seconds), value) {
      :accepted => {}
      :late(item) => Console.print("late: {item.feed} at {item.time.seconds()}")
      :too_far(item) => Console.print("too far ahead: {item.feed} at {item.time.seconds()}")
    }

    merger.tick(Clock.monotonic())  // Call this on a timer too, for when nothing arrives.
    while merger.next() is some(item) { Console.print("{item.feed} at {item.time.seconds()}") }
  }

  Console.print("waiting for {merger.holdup() else "nobody"}")
}
```
```text
too far ahead: north at 99000000000
north at 10
south at 10
north at 11
late: south at 3
waiting for north
```

demo/main.stet is a fuller program, whose feeds are paused, fall idle, wake up and leave.

## Calls
A `Merger<Id, T>` holds values of any type T. A feed's Id can be a Text, an Int or any other ordered key. Items with the same time come out in the order of their feeds' ids, and then in the order they were pushed. Times are Moments, which count microseconds.

| Call | What it does |
|-|-|
| `join(id, options)` | Adds a feed. The combined watermark waits until the feed has passed it, unless a limit moves it. |
| `leave(id)` | Removes a feed that has ended. Its items still come out in their turn. |
| `push(id, time, value)` | Returns `:accepted`, or `:late(item)` if the time is before the combined watermark, or `:too_far(item)` if it's further ahead than the feed's `max_jump` allows. |
| `declare(id, time)` | Raises a feed's watermark. It works for any feed, so it's also a heartbeat. It's always believed. |
| `tick(now)` | Sets aside the feeds that have been silent for too long, and times the front's standstill and the items' waits (see below). It's ignored if an earlier tick had a later time. |
| `set_limits(limits)` | Replaces both of the merge's limits, which take effect at once. |
| `forced()` | Counts the items that a limit has released since the merge began. |
| `next()` | Takes the next released item, which has a `feed`, a `time` and a `value`. |
| `is_paused(id)` | Says whether to stop reading a feed for now. Its pushes are still accepted. |
| `holdup()` | Names the active feed with the lowest watermark. |
| `status(id)` | Gives a feed's `state` (`:running`, `:paused` or `:idle`), `watermark` and `lag`. |
| `feed_ids()`, `size()` | List the feeds, and count the items that haven't been taken. |
| `watermark` | The combined watermark, at first `beginning_of_time`. Once `next` returns none, no earlier item will come out. |

`leave`, `push` and `declare` fail with `:unknown_feed` if the feed hasn't joined, and `join` fails with `:already_joined` if it has. `push` fails with `:time_out_of_range` for an item at the very last Moment, some 18,000 years from now, since no watermark could pass it.

## A feed's options
| Option | Meaning |
|-|-|
| `watermark: :declared` | Only `declare` moves it. This is the default. |
| `watermark: :fixed_lag(5s)` | It trails the feed's newest item by that much. |
| `watermark: :learned(Learning { at_most: 1m })` | It trails by the worst disorder among the feed's recent items, late ones included, kept between `at_least` (0s by default) and `at_most`. A disorder is remembered for one to two times `window` items (1,000 by default). |
| `idle_after: 30s` | After this much silence the feed is set aside, until it next pushes or declares. Silence is timed from the first `tick` that finds it, and not while the feed is paused. By default a feed is waited for forever. |
| `max_lead: 5m` | The feed is paused while its watermark is more than this far past the combined one. So at the start it's paused until every active feed has a watermark. There are two exceptions (see Idle feeds and Limits). By default it may run any distance ahead. |
| `pause_above: 10_000` | The feed is paused while more than this many of its own items are held, unless the merge is waiting for it (see Bursts), or `max_wait` has overtaken a feed (see Limits). With a `max_lead` too, it resumes when neither gives a reason. By default there's no such count. |
| `max_jump: 10m` | An item is handed back if it's more than this far past the front, plus the front's standstill (see below). By default every time is believed. |

A negative duration or `pause_above`, a `window` below 1 or an `at_least` above `at_most` is a bug in the caller, and panics.

## Idle feeds
An idle feed isn't waited for, but it may wake up. So while any feed is idle, the combined watermark goes no further than one microsecond past the newest item ever accepted, from any feed. Every item that all the active feeds have passed is still released. One feed can declare "closed until Monday", and a short silence of another won't make that one's items late until then.

**The cost is that declarations alone can't move the combined watermark past that point until the idle feeds wake or leave.** If you use `watermark` to close windows of time, or declare it to another merge, have a feed that won't be back `leave`, or `declare` for it.

While every active feed is past the combined watermark, no item is held and no feed is paused, so each one's silence is timed. As soon as one isn't past it, as when a feed wakes or joins, feeds are paused by the usual rules.

## Limits
A feed that's alive but behind holds everything up. `set_limits` takes a `Limits`, which bounds that for the whole merge. An item is *held* from when it's accepted until it's released, whether its feed is running, paused, idle or gone. One that's released but not taken isn't held.

| Limit | Meaning |
|-|-|
| `max_wait: 2m` | An item's *wait* runs from the first `tick` after it was accepted to the latest one. Once a held item's wait has reached this, the combined watermark moves to one microsecond past its time. That releases every earlier item too, however briefly it has waited. |
| `max_held: 100_000` | While more items than this are held, the combined watermark moves to one microsecond past the earliest. Items with the same time go together, even if that leaves fewer. A push is never refused for this, but its own item may be released at once. |

Each is none by default, and a negative one panics. You can change them at any time, so you can catch up on history without limits and then turn them on. Only ticks made while there's a `max_wait` start a wait. Changing `max_wait` keeps the waits so far, and removing it forgets them. Loosening a limit takes nothing back.

In every call the other rules act first, and `forced()` counts only what a limit then releases. A feed that's overtaken keeps its own watermark and lag, isn't set aside for it, and can still be the holdup. A limit can resume a paused feed, which then has its whole timeout.

**Once `max_wait` has released an item, no feed is paused** until no active feed is behind the combined watermark, or you remove `max_wait`. Otherwise the feeds that work would be left unread for the sake of one that's stuck, and the output would fall ever further behind. A feed that's level with the combined watermark isn't behind. Neither `max_held` nor a feed that joins or wakes starts such a spell, though they can prolong one. When it ends, feeds are paused by the usual rules at once.

What they cost:
- **During such a spell, only the limits bound what's held.** `max_lead` and `pause_above` do nothing, so a fast feed can pile up all that it sends in one `max_wait`. Set a `max_held` if that could be too much.
- **The items of a feed that stays further behind than the limits allow are late.** A limit can't tell a slow feed from a fast one. So one fast clock, or a wrong time that's believed, can make the *other* feeds' items late, even while those feeds are active. `max_jump` guards against a wild time (see below), and a rising `forced()` tells you that a limit is at work.
- **A limit can overtake a paused feed.** The items that you left unread can then be late, even though the feed sent them on time. If that's worse than holding them, give that feed no `max_lead` or `pause_above`, or keep pushing its items while it's paused.
- **The interval between ticks adds to `max_wait`, up to twice.** A wait doesn't start until the next tick, and isn't found to be over until a tick either. With a tick each second and a `max_wait` of 2.5 s, an item can be held for up to 4 s. With no ticks, `max_wait` does nothing.
- **`max_held` doesn't count released items.** They take memory until you call `next`.

## Bursts
`max_lead` measures time, so it doesn't see a feed that sends many items in a short span. `pause_above` counts the feed's held items instead. The reason to pause ends as soon as no more than that many are held, however they were released, and whether or not they've been taken. Items that were handed back don't count, and a feed that leaves and joins again starts from zero.

| | `pause_above` | `max_held` |
|-|-|-|
| It counts | One feed's held items | All of the held items |
| With too many, it | Asks you to stop reading that feed | Releases the earliest, without waiting for the feeds |
| The cost | The busy feed's items wait at their source | A slower feed's items can be late |
| Is it a hard bound? | No. A paused feed's pushes are still accepted | Yes |

**A feed that the merge is waiting for is never paused,** however many of its items are held. That's any feed whose watermark isn't past the combined one, including the holdup. Its items can't be released until it sends more, so pausing it would stall the merge. So a feed can go over its `pause_above` by what it sends within its lag, or between its declarations. For a hard bound as well, set a `max_held` that's well above the sum of the feeds' counts.

**A count below what a feed sends within its lag makes feeds take turns,** an item or two at a time, since each is paused as soon as it's ahead. So return to a feed as soon as it resumes, by asking `is_paused` again after each push, and not once a tick. Or choose a count well above that.

## Wrong timestamps
Without a `max_jump`, an item from the year 3000 is believed, and can keep its feed paused. As soon as no other active feed holds the combined watermark back, it can follow, and then everything is late. With a `max_wait`, that happens when the item's wait is over, even if other feeds are active. **So give a `max_jump` to every feed whose times you don't trust,** since one without it can do that to them all.

- The *front* is the latest time that any feed has had accepted or has declared, including feeds that have left. While it's still at `beginning_of_time`, no item is too far ahead.
- Its *standstill* runs from the first `tick` after it last moved to the latest one. So as long as you tick, live feeds carry on by themselves after a quiet night, unless something old arrives first (see below).
- An item's *allowance* is its feed's `max_jump` plus the standstill. If it's past the front by more than that, `push` hands it back as `:too_far(item)`. That changes nothing and isn't a sign of life, and you may push the item again later.

**To confirm a real jump,** take the true items that were handed back, from every feed. `declare` the *earliest* one's time for its feed, and push them all again in time order, before any newer ones. If one is still too far ahead, declare its time too, and go on from it. They're then all accepted, unless a limit makes one late. Don't declare the current time, since a declaration raises the feed's watermark, and can make every item before it late. If that feed may yet send something earlier, you can declare up to `max_jump` before the item.

**Any move of the front ends its standstill, however small.** If the first item after a quiet night is a delayed one that moves the front by a second, every live item is then too far ahead, and ticking won't cure that. Confirm the jump, as above.

**A feed whose link is slower than `max_jump` can shut out one that was quiet.** The slow feed becomes the front and keeps moving it, so there's no standstill, and the punctual feed's items are all too far ahead. Make `max_jump` longer than the difference between the feeds' delays. If it has already happened, confirm the jump.

No rule can always tell a wrong time from a true one. These get through:

| What's believed | What it does | What you can do |
|-|-|-|
| A wrong time within the allowance | It moves the front, and true items can be late until they reach it. | Keep `max_jump` close to the longest true step, counting any difference between the feeds' clocks. A standstill widens the allowance, so for a tighter check, compare times with a clock that you trust before you push. |
| Any time before a declaration that's far ahead, such as "closed until Monday" | The declaration has moved the front, so `max_jump` lets every earlier time through, from any feed, even if that one leaves. | Have a feed that closes `leave` instead, and `join` again when it opens. Or compare times with a clock that you trust before you push. |
| The merge's very first time, far too early | True items come back as too far ahead. | Before the first push, declare a starting time that you trust, no later than the earliest item that you expect. If it has already happened, confirm the jump, as above. |
| The merge's very first time, far too late | Everything can be late from then on, as without the option. | Declare such a starting time. If it has already happened, have every feed leave, take the remaining items, and start a new Merger. |

## Things to know
- An item is released when the combined watermark is *after* its time, since until then another item could tie with it.
- When every feed is idle or has left, all the items are released, and the combined watermark moves just past the newest.
- Without a `max_held`, nothing limits how many items are held. To keep that low without making items late, set `max_lead` or `pause_above`, and obey `is_paused`. Both only pause a feed whose watermark is ahead, so a `:declared` feed has to declare as it goes, or it's never paused.
- **Read the clock as you call `tick`,** and not before a wait. An old reading can cut a feed's timeout, or an item's wait, short by its age.
- Paused feeds that have died time out one after another, since each one's timeout only starts when it resumes. So eight of them can hold their items for eight timeouts. Have a feed `leave` when you know that it's gone, or set a `max_wait`.
- A feed that you don't read looks silent. If your own loop has been held up, push what has arrived from every feed that isn't paused before you tick.
- A push or a `next` takes time in proportion to the logarithm of the items that haven't been taken. With limits that's an average, since one call can release many items. `tick`, `holdup` and `leave` look at every feed, and so does a push or a declaration with which a feed gets past the combined watermark, or wakes up past it, unless another feed is known to be still behind. So can one with which a feed draws level after `max_wait` has overtaken it, any call that ends an exception to pausing, and, while a feed is idle, a push that reaches the lowest active watermark. In bench/main.stet, an item takes under 0.1 µs with 8 feeds, 0.4 µs with half a million items held, and 1 µs when 1,000 feeds take strict turns. When a limit releases every item and none is taken, it's 0.1 to 0.2 µs.
- So feeds that take strict turns can cost time in proportion to their number, for every item. With thousands of them, push several of a feed's items before you go on to the next.
- `is_paused` and `status` take the same time however many items are held. For a feed with a `pause_above`, the merge keeps up to that many times plus one, and no more than the feed has ever had held at once. A push also takes time in proportion to the logarithm of that number. In the benchmark that adds 20 to 50 ns with a count of 100, and nearly doubles the time with half a million items held and counted.
- `max_wait` keeps at most one small record for each item that was held at the latest tick, however often you tick.

## What's proved
An item is *waiting* from when it's accepted until `next` takes it. A tick is *stale* if an earlier one had a later time. A stale tick changes nothing, and doesn't count as a tick below.

Of any run of calls, whatever its limits (proved.stet):
- Items come out by time, then by feed, and then in the order they were pushed. Each accepted item has come out once, or is still waiting.
- The combined watermark never goes beyond what the feeds have sent. At most, it's the latest declared time or one microsecond past the newest accepted item, whichever is later.
- An item is too far ahead exactly when it's past the front by more than its allowance (see Wrong timestamps). It then doesn't count as its feed's newest item, or as a sign of life.
- An item is never too far ahead just after its time was declared.
- The first item after a quiet spell isn't too far ahead, if it's past the last accepted item by no more than the time between the spell's first and last ticks. That doesn't cover the items after it, or a spell in which a declaration moved the front.
- A feed's watermark is the later of what it has declared and, if it has a lag, its newest item less a lag that its options allow.
- A feed is idle only if it has been silent for its whole `idle_after`, timed from the first tick after it was last heard or paused. A later tick that finds that time used up does set it aside.
- A feed is paused exactly as Pausing says below. Only the items accepted since it last joined count.
- Once a tick has forced an item out, no feed is paused for as long as one that was then behind stays active and behind, unless `max_wait` is removed.
- If you tick just after an item is accepted and leave the limits alone, it has been released by any tick that's `max_wait` later, whatever the feeds do.
- Limits that are set at the start force nothing out of a run that's too short to reach them: one whose ticks span less than `max_wait`, and that has at most `max_held` calls.

Of each call:
- **Items.** An item is handed back as late, unchanged, exactly when it's behind the combined watermark. `next` returns an item exactly when a waiting one is before that watermark.
- **Jumps.** An item that's too far ahead is handed back unchanged, and leaves the whole Merger just as it was. Below, "a push" leaves out such items.
- **The combined watermark** never goes backward, and only a limit moves it past an active feed's watermark. While a feed is idle, or none is active, it moves no further than one microsecond past the newest item. Every item that all the active feeds have passed is released, and with no feed idle, it's never behind the lowest active feed's.
- **Limits.** After every call, no held item's wait has reached `max_wait`, and at most `max_held` items are held. A limit only moves the combined watermark to one microsecond past an item that has waited that long, or that was one too many. `forced()` grows by exactly the items that this releases.
- **Setting limits.** A new merge has none, and only `set_limits` changes them. That call leaves every feed's watermark, lag and silence alone, except that a pause ends a silence.
- **Waits.** If there's a `max_wait`, a tick starts the wait of each item that has none. Removing `max_wait` forgets the waits, and nothing else restarts one.
- **A feed's watermark** never goes backward while the feed is in the merge. A push raises it to the feed's newest item less its lag, and a declaration to the time declared. Nothing else moves it.
- **A learned lag** stays between `at_least` and `at_most`. An item's *disorder* is how far it's behind its feed's newest. Within those bounds, the lag covers each disorder for `window` more items, and is no longer than the worst in the last two windows' worth of items.
- **Joining and leaving.** `join` adds a feed with the options that it was given, which never change, and `leave` removes it. A call for one feed leaves the others' watermarks, lags, options and silences alone, except that a pause ends a silence.
- **Pausing.** No feed is paused while every active one is past the combined watermark, or during a spell of overtaking. Otherwise, a feed is paused exactly when it's active and past the combined watermark, and either is past by more than its `max_lead` or has more than its `pause_above` of items held. Only its own push or declaration, or the end of one of those two exceptions, can start a pause.
- **A spell of overtaking** starts exactly when `max_wait` releases an item, and ends with the first call that leaves no active feed behind the combined watermark, or removes `max_wait`.
- **The holdup** is the active feed with the lowest watermark, and is never paused.
- **Idling.** Only `tick` sets a feed aside, and it does so exactly when a silence that an earlier tick found has reached the feed's `idle_after`. A push, a declaration or a pause ends a silence, and none is timed while a feed is paused.
- **Reports.** `status`, `is_paused`, `size` and `feed_ids` agree with these rules.
- **Refusals.** A call is refused only for a feed that's unknown or has already joined, or for an item at the very last Moment. The failure says which, and the call changes nothing.

### Where the proofs stop
- They're checked for the types that this package uses. The laws about runs are for Int ids and values, and each call's claims are for Int, Text or both. Other types run the same code, but aren't proved here. Your own release proves some of the claims again for your types, and slow/user_types.sh tries that with a few.
- They cover calls that return, and rely on the claims of Stet's standard library.
- They take your declarations, your clock and the timestamps that aren't too far ahead as given. An old reading of the clock is believed unless an earlier tick had a later one.
- They don't promise that a true item is accepted. A limit can make it late, and `max_jump` can turn it away (see Limits and Wrong timestamps).
- They say nothing about speed or memory.

### Checked at run time
A negative duration, `max_held` or `pause_above`, a `window` below 1 or an `at_least` above `at_most` panics where the options or limits are built. The counters of items are checked for overflow, which would take more than 2^56 items.

### Only tested
- Exactly when, between one window and two, a disorder is forgotten.
- Whole runs with Text and compound ids.
- The defaults of the options, and of a field that's left out of `Limits`.
- Which pushes and declarations avoid looking at every feed, that limits stay cheap when nothing is taken, and that `pause_above` does when many items are held (tests/scale.tests).
- That ticks don't use up memory (parts/limiter.tests), and how many times `pause_above` keeps (parts/tally.tests).
- That a reader who obeys the pauses gets to the end of every feed (tests/bursting.tests), and that a stuck feed only delays that reader by `max_wait` (tests/overtaking.tests).
- That confirming a jump gets the items accepted, and not late (tests/recovering.tests).

The first two are compared with a slow model (tests/model.tests). It also tries times, lags, leads, jumps, timeouts and waits up to the ends of their ranges, and a clock that goes backward.
