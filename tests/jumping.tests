// Which items `max_jump` hands back as too far ahead, and how to get true ones accepted.

import feedmerge { Item, Learning, Merger, Options, Status, beginning_of_time }
import random
import ./helpers {
  at, clock, drain, just_past, last_moment, merger_of, send, send_too_far, state_of, tick_at,
}

const options = Options { watermark: :fixed_lag(2s), idle_after: 10s, max_lead: 5s, max_jump: 60s }

test "one wrong timestamp doesn't make the real items late" {
  var merger = merger_of(["a", "b"], options)
  for id in ["a", "b"] { send(edit merger, id, 10) }
  send_too_far(edit merger, "a", at(99_000_000_000))
  expect merger.status("a") == Status { state: :running, watermark: at(8), lag: 2s }
  expect merger.size() == 2
  tick_at(edit merger, [0, 10])
  expect drain(edit merger) == "a10 b10"
  expect merger.push("b", at(22), "real") == :accepted
}

test "an item may be exactly its feed's max_jump past the front, whichever feed set that" {
  var merger = merger_of(["a", "b"], options)
  send(edit merger, "a", 10)
  send_too_far(edit merger, "b", just_past(70))
  send(edit merger, "b", 70)
  send(edit merger, "a", 130)
}

test "a quiet night is added to the allowance, until the front moves" {
  var merger = merger_of(["a", "b"], options)
  merger.tick(clock(0))
  send(edit merger, "a", 10)
  tick_at(edit merger, [100, 28_900, 50])
  send_too_far(edit merger, "a", at(28_871))
  send(edit merger, "a", 28_870)
  send_too_far(edit merger, "a", at(28_931))
}

test "items and declarations that don't move the front don't end its standstill" {
  var merger = merger_of(["a", "b"], options)
  send(edit merger, "a", 100)
  merger.tick(clock(0))
  send(edit merger, "b", 99)
  send(edit merger, "a", 100)
  merger.declare("b", at(100))
  merger.tick(clock(5))
  send_too_far(edit merger, "a", at(166))
  send(edit merger, "a", 165)
}

test "an item that's too far ahead isn't a sign of life" {
  var merger = merger_of(["a", "b"], options)
  for id in ["a", "b"] { send(edit merger, id, 10) }
  merger.tick(clock(0))
  send_too_far(edit merger, "a", at(5000))
  send(edit merger, "b", 12)
  merger.tick(clock(10))
  expect state_of(merger, "a") == :idle
  expect merger.holdup() == "b" and merger.watermark == at(10)
  send_too_far(edit merger, "a", at(5000))
  expect state_of(merger, "a") == :idle
}

test "an item that's too far ahead teaches no lag" {
  var merger = merger_of(["b"], options)
  merger.join("a", Options { ..options, watermark: :learned(Learning { at_most: 60s }) })
  send(edit merger, "a", 10)
  send_too_far(edit merger, "a", at(5000))
  send(edit merger, "a", 11)
  expect merger.status("a") is some(status) and status.lag == 0s and status.watermark == at(11)
}

test "a declaration confirms a jump, and the front outlasts the feed that set it" {
  var merger = merger_of(["a", "b"], options)
  send(edit merger, "a", 10)
  send_too_far(edit merger, "a", at(5000))
  merger.declare("a", at(4990))
  send(edit merger, "a", 5000)
  merger.leave("a")
  send_too_far(edit merger, "b", at(5061))
  send(edit merger, "b", 5060)
}

test "the first time is believed, failures come first, and by default there's no max_jump" {
  var merger = merger_of(["a", "b"], options)
  merger.declare("b", beginning_of_time)
  send(edit merger, "a", 1_800_000_000)
  expect merger.push("a", last_moment, "") fails :time_out_of_range
  expect merger.push("c", at(99_000_000_000), "") fails :unknown_feed
  merger.join("c")
  send(edit merger, "c", 99_000_000_000)
}

test "a feed that joins again has its new max_jump, and is judged by what came before" {
  var merger = merger_of(["a"])
  send(edit merger, "a", 10)
  tick_at(edit merger, [0, 5])
  merger.leave("a")
  merger.join("a", options)
  send_too_far(edit merger, "a", at(76))
  send(edit merger, "a", 75)
  merger.leave("a")
  merger.join("a")
  send(edit merger, "a", 5000)
}

test "a stale tick doesn't start a standstill" {
  var merger = merger_of(["a"], options)
  merger.tick(clock(100))
  send(edit merger, "a", 10)
  tick_at(edit merger, [0, 200])
  send_too_far(edit merger, "a", at(71))
}

// README.md's cure for true items that were handed back as too far ahead.

const prompt = Options { watermark: :fixed_lag(0s), max_jump: 60s }

// Does as README.md says, and expects every item to be accepted.
fn recover(edit merger: Merger<Text, Text>, items: [Item<Text, Text>]) {
  for i, item in items.sorted_by(each => each.time) {
    if i == 0 { merger.declare(item.feed, item.time) }
    var outcome = merger.push(item.feed, item.time, item.value)
    if outcome is :too_far(_) {
      merger.declare(item.feed, item.time)
      outcome = merger.push(item.feed, item.time, item.value)
    }

    expect outcome == :accepted
  }
}

test "the cure works after a delayed item has ended a standstill" {
  var merger = merger_of(["a"], prompt)
  send(edit merger, "a", 10)
  tick_at(edit merger, [0, 28_800])
  send(edit merger, "a", 11)
  items = [send_too_far(edit merger, "a", at(28_810)), send_too_far(edit merger, "a", at(28_850))]
  recover(edit merger, items)
}

test "the cure works after a first time that's far too early" {
  var merger = merger_of(["a"], prompt)
  send(edit merger, "a", 0)
  items = [
    send_too_far(edit merger, "a", at(1_800_000_000)),
    send_too_far(edit merger, "a", at(1_800_000_040)),
  ]
  recover(edit merger, items)
}

// The items come from several feeds, out of order, with ties, and with gaps beyond `max_jump`.
test "the cure gets every item accepted, whatever the feeds were doing" (seed: u64) {
  ids = ["a", "b", "c"]
  var merger = merger_of([]), rng = random.new(seed)
  for id in ids {
    merger.join(id, Options {
      watermark: if rng.below(3) == 0 { :declared } else { :fixed_lag(rng.below(3) * 1s) },
      idle_after: rng.below(4) * 1s,
      max_jump: rng.below(6) * 1s,
    })
  }

  send(edit merger, "a", 0)
  var items = List<Item<Text, Text>>()
  for now in 0..1 + rng.below(12) {
    if rng.below(2) == 0 { merger.declare(ids[rng.below(3)], at(rng.below(10))) }
    items.push(send_too_far(edit merger, ids[rng.below(3)], at(100 + rng.below(20))))
    merger.tick(clock(now))
  }

  recover(edit merger, items)
}
