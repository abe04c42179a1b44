import feedmerge { Limits, Merger, Options, Policy }
import random
import ./helpers {
  at, clock, drain, held_up, merger_of, pausing_above, send, send_all, state_of, tick_at,
}

test "a feed is paused while too many of its items are held, whether or not the rest are taken" {
  var merger = held_up(pausing_above(2))
  send_all(edit merger, "a", [10, 11])
  expect state_of(merger, "a") == :running
  send(edit merger, "a", 12)
  expect state_of(merger, "a") == :paused
  send(edit merger, "a", 13)
  merger.declare("b", at(11))
  expect state_of(merger, "a") == :paused
  merger.declare("b", at(12))
  expect state_of(merger, "a") == :running and merger.size() == 4
}

test "another feed's items don't count" {
  var merger = held_up(pausing_above(2))
  send_all(edit merger, "b", [1, 2, 3, 4, 5])
  send_all(edit merger, "a", [10, 11])
  expect state_of(merger, "a") == :running and state_of(merger, "b") == :running
}

test "items that are handed back don't count" {
  var merger = held_up(Options { ..pausing_above(2), max_jump: 60s })
  send_all(edit merger, "a", [10, 11])
  merger.declare("b", at(10))
  expect merger.push("a", at(5), "") is :late(_)
  expect merger.push("a", at(5000), "") is :too_far(_)
  expect state_of(merger, "a") == :running
  send(edit merger, "a", 11)
  expect state_of(merger, "a") == :paused
}

test "a feed with a max_lead too resumes when neither gives a reason" {
  var merger = held_up(Options { ..pausing_above(2), max_lead: 5s })
  merger.declare("b", at(10))
  send_all(edit merger, "a", [11, 12, 20])
  expect state_of(merger, "a") == :paused
  merger.declare("b", at(12))
  expect state_of(merger, "a") == :paused
  merger.declare("b", at(15))
  expect state_of(merger, "a") == :running
  send(edit merger, "a", 16)
  expect state_of(merger, "a") == :running
  send(edit merger, "a", 17)
  expect state_of(merger, "a") == :paused
}

test "a limit that releases a feed's items resumes it" {
  var merger = held_up(pausing_above(2))
  send_all(edit merger, "a", [10, 11, 12])
  expect state_of(merger, "a") == :paused
  merger.set_limits(Limits { max_held: 2 })
  expect state_of(merger, "a") == :running and merger.forced() == 1
}

test "a feed that joins again starts from zero" {
  var merger = held_up(pausing_above(2))
  send_all(edit merger, "a", [10, 11, 12])
  merger.leave("a")
  merger.join("a", pausing_above(2))
  send_all(edit merger, "a", [20, 21])
  expect state_of(merger, "a") == :running
  send(edit merger, "a", 22)
  expect state_of(merger, "a") == :paused
  merger.declare("b", at(15))
  expect drain(edit merger) == "a10 a11 a12" and state_of(merger, "a") == :paused
  merger.declare("b", at(21))
  expect state_of(merger, "a") == :running
}

test "a feed that joins again without the option isn't paused" {
  var merger = held_up(pausing_above(2))
  merger.leave("a")
  merger.join("a", Options { watermark: :fixed_lag(0s) })
  send_all(edit merger, "a", [10, 11, 12])
  expect state_of(merger, "a") == :running
}

test "with a pause_above of 0, one held item pauses a feed" {
  var merger = held_up(pausing_above(0))
  send(edit merger, "a", 10)
  expect state_of(merger, "a") == :paused
  merger.declare("a", at(20))
  merger.declare("b", at(10))
  expect state_of(merger, "a") == :paused
  merger.declare("b", at(11))
  expect state_of(merger, "a") == :running
}

test "a feed that's paused for its items isn't set aside, and then has its whole timeout" {
  var merger = held_up(Options { ..pausing_above(2), idle_after: 10s })
  send_all(edit merger, "a", [10, 11, 12])
  tick_at(edit merger, [0, 1000])
  expect state_of(merger, "a") == :paused
  merger.declare("b", at(11))
  tick_at(edit merger, [2000, 2009])
  expect state_of(merger, "a") == :running
  merger.tick(clock(2010))
  expect state_of(merger, "a") == :idle
}

test "the holdup isn't paused, since only it can release its items" {
  var merger =
    held_up(Options { ..pausing_above(2), watermark: each(Policy.declared, :fixed_lag(5s)) })
  merger.declare("b", at(20))
  send_all(edit merger, "a", [10, 11, 12])
  expect merger.holdup() == "a" and state_of(merger, "a") == :running
  send_all(edit merger, "a", [21, 22, 23])
  merger.declare("a", at(21))
  expect merger.holdup() == "b" and state_of(merger, "a") == :paused
  merger.declare("b", at(30))
  expect merger.holdup() == "a" and state_of(merger, "a") == :running
}

test "a straggler that keeps waking up doesn't stop a dead feed from being set aside" {
  var merger =
    merger_of(["a"], Options { ..pausing_above(2), watermark: :fixed_lag(5s), idle_after: 30s })
  send_all(edit merger, "a", [10, 11, 12])
  merger.join("straggler", Options { idle_after: 10s })
  for seconds in 0..=30 {
    expect state_of(merger, "a") == :running
    if seconds % 20 == 0 { merger.declare("straggler", at(0)) }
    merger.tick(clock(seconds))
  }

  expect state_of(merger, "a") == :idle and drain(edit merger) == "a10 a11 a12"
}

test "an idle feed isn't paused, until it wakes up ahead" {
  var merger = held_up(Options { pause_above: 2, idle_after: 10s })
  send_all(edit merger, "a", [10, 11, 12])
  tick_at(edit merger, [0, 10])
  expect state_of(merger, "a") == :idle
  merger.declare("a", at(12))
  expect state_of(merger, "a") == :paused
}

// a has 3,000 items ready, from 10 seconds, and b's link is 20 seconds slow.
test "a reader that obeys the pause gets through a burst with few items held, and none late" {
  var merger = held_up(Options { ..pausing_above(1000), max_lead: 5m })
  var sent = 0, taken = 0, most_held = 0
  for now in 0..=31 {
    if now >= 20 { merger.declare("b", at(now - 20)) }
    loop {
      while merger.next() is not none { taken += 1 }
      most_held = max(most_held, merger.size())
      if sent == min(now * 300, 3000) or merger.is_paused("a") { break }
      expect merger.push("a", at(0) + sent * 10s / 3000, "") is :accepted
      sent += 1
    }
  }

  merger.leave("a")
  while merger.next() is not none { taken += 1 }
  expect most_held == 1001 and taken == 3000
}

test "a reader that obeys the pauses reads every feed to its end" (seed: u64) {
  var merger = Merger<Int, Int>.new(), rng = random.new(seed), sent = [0; 3]
  for id in 0..3 {
    merger.join(id, Options { watermark: :fixed_lag(rng.below(6) * 1s), pause_above: rng.below(4) })
  }

  while not merger.feed_ids().is_empty() {
    readable = merger.feed_ids().filter(id => not merger.is_paused(id))
    id = rng.choice(readable) else panic("the merge has stalled")
    expect merger.push(id, at(sent[id] / (id + 1)), 0) is :accepted
    sent[id] += 1
    if sent[id] == 40 { merger.leave(id) }
  }

  for _ in 0..120 { expect merger.next() is not none }
}
