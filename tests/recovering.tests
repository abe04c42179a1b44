// Follows README.md's cure for true items that were handed back as too far ahead.

import feedmerge { Item, Merger, Options }
import random
import ./helpers { at, clock, merger_of, send, send_too_far, tick_at }

const options = Options { watermark: :fixed_lag(0s), max_jump: 60s }

// Does as README.md says, and expects every item to be accepted.
fn recover(edit merger: Merger<Text, Text>, items: [Item<Text, Text>]) {
  for i, item in items.sorted_by(each => each.time) {
    if i == 0 { merger.declare(item.feed, item.time) }
    var outcome = merger.push(item.feed, item.time, item.value)
    if outcome is :too_far(_) {
      merger.declare(item.feed, item.time)
      outcome = merger.push(item.feed, item.time, item.value)
    }

    expect outcome == :accepted
  }
}

test "the cure works after a delayed item has ended a standstill" {
  var merger = merger_of(["a"], options)
  send(edit merger, "a", 10)
  tick_at(edit merger, [0, 28_800])
  send(edit merger, "a", 11)
  items = [send_too_far(edit merger, "a", at(28_810)), send_too_far(edit merger, "a", at(28_850))]
  recover(edit merger, items)
}

test "the cure works after a first time that's far too early" {
  var merger = merger_of(["a"], options)
  send(edit merger, "a", 0)
  items = [
    send_too_far(edit merger, "a", at(1_800_000_000)),
    send_too_far(edit merger, "a", at(1_800_000_040)),
  ]
  recover(edit merger, items)
}

// The items come from several feeds, out of order, with ties, and with gaps beyond `max_jump`.
test "the cure gets every item accepted, whatever the feeds were doing" (seed: u64) {
  ids = ["a", "b", "c"]
  var merger = merger_of([]), rng = random.new(seed)
  for id in ids {
    merger.join(id, Options {
      watermark: if rng.below(3) == 0 { :declared } else { :fixed_lag(rng.below(3) * 1s) },
      idle_after: rng.below(4) * 1s,
      max_jump: rng.below(6) * 1s,
    })
  }

  send(edit merger, "a", 0)
  var items = List<Item<Text, Text>>()
  for now in 0..1 + rng.below(12) {
    if rng.below(2) == 0 { merger.declare(ids[rng.below(3)], at(rng.below(10))) }
    items.push(send_too_far(edit merger, ids[rng.below(3)], at(100 + rng.below(20))))
    merger.tick(clock(now))
  }

  recover(edit merger, items)
}
