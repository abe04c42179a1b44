// Which feeds are paused, when they resume, and what that does to their timeouts.

import feedmerge { Limits, Merger, Options, Policy }
import random
import ./helpers {
  at, clock, closed_until_monday, drain, held_up, just_past, merger_of, pausing_above, send,
  send_all, state_of, tick_at,
}

// Pausing by `max_lead`.

const options = Options { watermark: :fixed_lag(0s), idle_after: 10s, max_lead: 5s }

test "a feed is paused while it's more than its lead ahead" {
  var merger = merger_of(["a", "b"], options)
  send(edit merger, "b", 0)
  send(edit merger, "a", 5)
  expect not merger.is_paused("a")
  merger.declare("a", just_past(5))
  expect merger.is_paused("a") and not merger.is_paused("b")
  send(edit merger, "b", 1)
  expect not merger.is_paused("a")
}

test "a paused feed's items are still accepted" {
  var merger = merger_of(["a", "b"], options)
  send(edit merger, "b", 0)
  send_all(edit merger, "a", [20, 21])
  expect merger.is_paused("a")
  for id in merger.feed_ids() { merger.leave(id) }
  expect drain(edit merger) == "b0 a20 a21"
}

test "nobody runs ahead of a feed that has yet to be heard from, until it's set aside" {
  var merger = merger_of(["a", "b"], options)
  send(edit merger, "a", 0)
  expect merger.is_paused("a") and merger.holdup() == "b"
  tick_at(edit merger, [0, 10])
  expect state_of(merger, "a") == :running and state_of(merger, "b") == :idle
}

test "a paused feed isn't set aside, and has its whole timeout once it resumes" {
  var merger = merger_of(["a"], options)
  merger.join("slow")
  send(edit merger, "a", 100)
  tick_at(edit merger, [0, 1000])
  expect state_of(merger, "a") == :paused
  merger.declare("slow", at(99))
  tick_at(edit merger, [2000, 2009])
  expect state_of(merger, "a") == :running
  merger.tick(clock(2010))
  expect state_of(merger, "a") == :idle
}

test "a straggler that joins far behind pauses nobody who was running" {
  var merger = merger_of(["a"], options)
  send(edit merger, "a", 1000)
  merger.join("b", options)
  expect merger.push("b", at(1), "") is :late(_)
  expect not merger.is_paused("a") and not merger.is_paused("b")
}

// Pausing by `pause_above`.

test "a feed is paused while too many of its items are held, whether or not the rest are taken" {
  var merger = held_up(pausing_above(2))
  send_all(edit merger, "a", [10, 11])
  expect state_of(merger, "a") == :running
  send(edit merger, "a", 12)
  expect state_of(merger, "a") == :paused
  send(edit merger, "a", 13)
  merger.declare("b", at(11))
  expect state_of(merger, "a") == :paused
  merger.declare("b", at(12))
  expect state_of(merger, "a") == :running and merger.size() == 4
}

test "another feed's items don't count" {
  var merger = held_up(pausing_above(2))
  send_all(edit merger, "b", [1, 2, 3, 4, 5])
  send_all(edit merger, "a", [10, 11])
  expect state_of(merger, "a") == :running and state_of(merger, "b") == :running
}

test "items that are handed back don't count" {
  var merger = held_up(Options { ..pausing_above(2), max_jump: 60s })
  send_all(edit merger, "a", [10, 11])
  merger.declare("b", at(10))
  expect merger.push("a", at(5), "") is :late(_)
  expect merger.push("a", at(5000), "") is :too_far(_)
  expect state_of(merger, "a") == :running
  send(edit merger, "a", 11)
  expect state_of(merger, "a") == :paused
}

test "a feed with a max_lead too resumes when neither gives a reason" {
  var merger = held_up(Options { ..pausing_above(2), max_lead: 5s })
  merger.declare("b", at(10))
  send_all(edit merger, "a", [11, 12, 20])
  expect state_of(merger, "a") == :paused
  merger.declare("b", at(12))
  expect state_of(merger, "a") == :paused
  merger.declare("b", at(15))
  expect state_of(merger, "a") == :running
  send(edit merger, "a", 16)
  expect state_of(merger, "a") == :running
  send(edit merger, "a", 17)
  expect state_of(merger, "a") == :paused
}

test "a feed that joins again starts from zero" {
  var merger = held_up(pausing_above(2))
  send_all(edit merger, "a", [10, 11, 12])
  merger.leave("a")
  merger.join("a", pausing_above(2))
  send_all(edit merger, "a", [20, 21])
  expect state_of(merger, "a") == :running
  send(edit merger, "a", 22)
  expect state_of(merger, "a") == :paused
  merger.declare("b", at(15))
  expect drain(edit merger) == "a10 a11 a12" and state_of(merger, "a") == :paused
  merger.declare("b", at(21))
  expect state_of(merger, "a") == :running
}

test "a feed that joins again without the option isn't paused" {
  var merger = held_up(pausing_above(2))
  merger.leave("a")
  merger.join("a", Options { watermark: :fixed_lag(0s) })
  send_all(edit merger, "a", [10, 11, 12])
  expect state_of(merger, "a") == :running
}

test "with a pause_above of 0, one held item pauses a feed" {
  var merger = held_up(pausing_above(0))
  send(edit merger, "a", 10)
  expect state_of(merger, "a") == :paused
  merger.declare("a", at(20))
  merger.declare("b", at(10))
  expect state_of(merger, "a") == :paused
  merger.declare("b", at(11))
  expect state_of(merger, "a") == :running
}

test "a feed that's paused for its items isn't set aside, and then has its whole timeout" {
  var merger = held_up(Options { ..pausing_above(2), idle_after: 10s })
  send_all(edit merger, "a", [10, 11, 12])
  tick_at(edit merger, [0, 1000])
  expect state_of(merger, "a") == :paused
  merger.declare("b", at(11))
  tick_at(edit merger, [2000, 2009])
  expect state_of(merger, "a") == :running
  merger.tick(clock(2010))
  expect state_of(merger, "a") == :idle
}

test "the holdup isn't paused, since only it can release its items" {
  var merger =
    held_up(Options { ..pausing_above(2), watermark: each(Policy.declared, :fixed_lag(5s)) })
  merger.declare("b", at(20))
  send_all(edit merger, "a", [10, 11, 12])
  expect merger.holdup() == "a" and state_of(merger, "a") == :running
  send_all(edit merger, "a", [21, 22, 23])
  merger.declare("a", at(21))
  expect merger.holdup() == "b" and state_of(merger, "a") == :paused
  merger.declare("b", at(30))
  expect merger.holdup() == "a" and state_of(merger, "a") == :running
}

test "a straggler that keeps waking up doesn't stop a dead feed from being set aside" {
  var merger =
    merger_of(["a"], Options { ..pausing_above(2), watermark: :fixed_lag(5s), idle_after: 30s })
  send_all(edit merger, "a", [10, 11, 12])
  merger.join("straggler", Options { idle_after: 10s })
  for seconds in 0..=30 {
    expect state_of(merger, "a") == :running
    if seconds % 20 == 0 { merger.declare("straggler", at(0)) }
    merger.tick(clock(seconds))
  }

  expect state_of(merger, "a") == :idle and drain(edit merger) == "a10 a11 a12"
}

test "an idle feed isn't paused, until it wakes up ahead" {
  var merger = held_up(Options { pause_above: 2, idle_after: 10s })
  send_all(edit merger, "a", [10, 11, 12])
  tick_at(edit merger, [0, 10])
  expect state_of(merger, "a") == :idle
  merger.declare("a", at(12))
  expect state_of(merger, "a") == :paused
}

// a has 3,000 items ready, from 10 seconds, and b's link is 20 seconds slow.
test "a reader that obeys the pause gets through a burst with few items held, and none late" {
  var merger = held_up(Options { ..pausing_above(1000), max_lead: 5m })
  var sent = 0, taken = 0, most_held = 0
  for now in 0..=31 {
    if now >= 20 { merger.declare("b", at(now - 20)) }
    loop {
      while merger.next() is not none { taken += 1 }
      most_held = max(most_held, merger.size())
      if sent == min(now * 300, 3000) or merger.is_paused("a") { break }
      expect merger.push("a", at(0) + sent * 10s / 3000, "") is :accepted
      sent += 1
    }
  }

  merger.leave("a")
  while merger.next() is not none { taken += 1 }
  expect most_held == 1001 and taken == 3000
}

test "a reader that obeys the pauses reads every feed to its end" (seed: u64) {
  var merger = Merger<Int, Int>.new(), rng = random.new(seed), sent = [0; 3]
  for id in 0..3 {
    merger.join(id, Options { watermark: :fixed_lag(rng.below(6) * 1s), pause_above: rng.below(4) })
  }

  while not merger.feed_ids().is_empty() {
    readable = merger.feed_ids().filter(id => not merger.is_paused(id))
    id = rng.choice(readable) else panic("the merge has stalled")
    expect merger.push(id, at(sent[id] / (id + 1)), 0) is :accepted
    sent[id] += 1
    if sent[id] == 40 { merger.leave(id) }
  }

  for _ in 0..120 { expect merger.next() is not none }
}

// Resuming because a limit has acted.

const pausable = Options { watermark: :fixed_lag(2s), max_lead: 5s, idle_after: 10s }

test "a limit that releases a feed's items resumes it" {
  var merger = held_up(pausing_above(2))
  send_all(edit merger, "a", [10, 11, 12])
  expect state_of(merger, "a") == :paused
  merger.set_limits(Limits { max_held: 2 })
  expect state_of(merger, "a") == :running and merger.forced() == 1
}

test "a feed that max_wait resumes has its whole timeout" {
  var merger = held_up(pausable, Limits { max_wait: 10s })
  send(edit merger, "a", 100)
  expect merger.is_paused("a")
  tick_at(edit merger, [0, 10])
  expect drain(edit merger) == "a100" and state_of(merger, "a") == :running
  tick_at(edit merger, [19, 28])
  expect state_of(merger, "a") == :running
  merger.tick(clock(29))
  expect state_of(merger, "a") == :idle
}

test "a feed that max_held resumes has its whole timeout" {
  var merger = held_up(pausable, Limits { max_held: 1 })
  send(edit merger, "a", 100)
  merger.tick(clock(0))
  send(edit merger, "b", 101)
  tick_at(edit merger, [50, 59])
  expect state_of(merger, "a") == :running
  merger.tick(clock(60))
  expect state_of(merger, "a") == :idle
}

// The exception while every active feed is past the combined watermark.

test "a feed that's paused by another's waking has its whole timeout when it resumes" {
  var merger = closed_until_monday()
  merger.tick(clock(40))
  send(edit merger, "a", 41)
  tick_at(edit merger, [50, 80])
  expect state_of(merger, "a") == :idle and state_of(merger, "b") == :running
  expect merger.watermark == just_past(41)
  tick_at(edit merger, [90, 119])
  expect state_of(merger, "b") == :running
  merger.tick(clock(120))
  expect state_of(merger, "b") == :idle and merger.watermark == just_past(41)
}

test "so has one that's paused by a join, though no tick finds it paused" {
  var merger = closed_until_monday()
  merger.tick(clock(40))
  merger.join("c")
  expect merger.is_paused("b")
  merger.leave("c")
  tick_at(edit merger, [70, 99])
  expect state_of(merger, "b") == :running
  merger.tick(clock(100))
  expect state_of(merger, "b") == :idle
}

// The exception while `max_wait` is taking the merge past a feed that's stuck.

const leashed = Options { watermark: :fixed_lag(0s), max_lead: 5s }
const ten_seconds = Limits { max_wait: 10s }

// `max_wait` has released a's 1 and 2, and a would be paused by the usual rules.
fn overtaken(a: Options = pausing_above(1), b: Options = Options {}) -> Merger<Text, Text> {
  var merger = held_up(a, ten_seconds, b)
  send_all(edit merger, "a", [1, 2])
  expect merger.is_paused("a")
  tick_at(edit merger, [0, 10])
  expect drain(edit merger) == "a1 a2"
  send_all(edit merger, "a", [11, 12, 13])
  expect state_of(merger, "a") == :running
  merger
}

test "no feed is paused until the one that was overtaken is level, or ahead" {
  var merger = overtaken(each(pausing_above(1), leashed))
  merger.declare("b", at(2))
  expect not merger.is_paused("a")
  merger.declare("b", each(just_past(2), at(3)))
  expect merger.is_paused("a")
}

test "removing max_wait ends the spell, and neither setting it again nor max_held starts one" {
  var merger = held_up(leashed, ten_seconds)
  send(edit merger, "a", 1)
  tick_at(edit merger, [0, 10])
  send(edit merger, "a", 20)
  expect state_of(merger, "a") == :running
  merger.set_limits(Limits {})
  expect merger.is_paused("a")
  merger.set_limits(Limits { max_wait: 10s, max_held: 1 })
  expect merger.is_paused("a")
  send(edit merger, "a", 30)
  expect merger.watermark == just_past(20) and merger.forced() == 2 and merger.is_paused("a")
}

test "a shorter max_wait that releases an item starts a spell" {
  var merger = held_up(leashed, ten_seconds)
  send(edit merger, "a", 1)
  tick_at(edit merger, [0, 5])
  send(edit merger, "a", 20)
  expect merger.is_paused("a")
  merger.set_limits(Limits { max_wait: 5s })
  expect merger.forced() == 1 and not merger.is_paused("a")
}

test "a feed that joins behind prolongs a spell, but doesn't start one" {
  var merger = overtaken()
  merger.join("c")
  merger.declare("b", at(3))
  expect not merger.is_paused("a")
  merger.declare("c", at(3))
  expect merger.is_paused("a")
  merger.join("d")
  expect merger.is_paused("a")
}

test "a spell goes on if max_held overtakes a feed in the push with which it catches up" {
  var merger = overtaken(b: Options { watermark: :fixed_lag(0s) })
  merger.set_limits(Limits { max_wait: 10s, max_held: 3 })
  send(edit merger, "b", 3)
  expect merger.watermark == just_past(3) and not merger.is_paused("a")
}

type Ending = push | declaration | leaving | timeout | removal

test "whichever call ends a spell pauses a feed at once, which later has its whole timeout" {
  a = Options { ..pausing_above(1), idle_after: 8s }
  var merger = overtaken(a, Options { watermark: :fixed_lag(0s), idle_after: 12s })
  merger.join("c")
  merger.declare("c", at(3))
  merger.tick(clock(11))
  match each(Ending.all) {
    :push => send(edit merger, "b", 3)
    :declaration => merger.declare("b", at(3))
    :leaving => merger.leave("b")
    :timeout => merger.tick(clock(12))
    :removal => merger.set_limits(Limits {})
  }

  expect merger.is_paused("a")
  for id in merger.feed_ids() {
    if id != "a" { merger.leave(id) }
  }

  tick_at(edit merger, [19, 26])
  expect state_of(merger, "a") == :running
  merger.tick(clock(27))
  expect state_of(merger, "a") == :idle
}

test "a reader that obeys the pauses gets each item max_wait after it arrived" {
  var merger = held_up(each(pausing_above(1), leashed), ten_seconds), sent = 0, last: Moment? = none
  for now in 0..=100 {
    while sent <= now and not merger.is_paused("a") {
      send(edit merger, "a", sent)
      sent += 1
    }

    merger.tick(clock(now))
    while merger.next() is some(item) { last = item.time }
  }

  expect last == at(90) and sent == 101
}

fn random_options(edit rng: random.Rng) -> Options {
  Options {
    watermark: :fixed_lag(rng.below(4) * 1s),
    max_lead: if rng.below(3) == 0 { none } else { rng.below(8) * 1s },
    pause_above: if rng.below(3) == 0 { none } else { rng.below(8) },
  }
}

// Feed 0 is stuck. What was unread when `max_wait` first acted has its own wait to sit out.
test "whatever the options, a stuck feed only delays an obedient reader by max_wait" (seed: u64) {
  var merger = Merger<Int, Int>.new(), rng = random.new(seed)
  wait = rng.below(12)
  rate = 1 + rng.below(4)
  is_silent = each(false, true)
  var sent = List.filled(2 + rng.below(3), 0)
  for id in 0..sent.size { merger.join(id, random_options(edit rng)) }
  merger.set_limits(Limits { max_wait: wait * 1s })
  for now in 0..60 {
    if not is_silent { _ = merger.push(0, at(0), 0) }
    for id in 1..sent.size {
      while sent[id] / rate <= now and not merger.is_paused(id) {
        _ = merger.push(id, at(sent[id] / rate), 0)
        sent[id] += 1
      }
    }

    merger.tick(clock(now))
    if now > 2 * wait { expect merger.watermark == just_past(now - wait) }
  }
}

test "a spell ends when the overtaken feed is set aside, and its waking doesn't start another" {
  var merger = overtaken(b: Options { idle_after: 15s })
  merger.tick(clock(15))
  expect state_of(merger, "b") == :idle and merger.watermark == at(13) and merger.forced() == 2
  merger.declare("b", at(0))
  expect merger.holdup() == "b" and state_of(merger, "a") == :running
  send(edit merger, "a", 14)
  expect state_of(merger, "a") == :paused
}

test "a spell that starts as both limits are set lasts until the feed has caught up with both" {
  var merger = held_up(pausing_above(0), ten_seconds)
  send(edit merger, "a", 1)
  merger.tick(clock(0))
  send_all(edit merger, "a", [2, 3, 4])
  merger.tick(clock(5))
  expect state_of(merger, "a") == :paused

  merger.set_limits(Limits { max_wait: 5s, max_held: 1 })
  expect merger.watermark == just_past(3) and merger.forced() == 3
  expect state_of(merger, "a") == :running
  merger.declare("b", at(3))
  expect state_of(merger, "a") == :running
  merger.declare("b", just_past(3))
  expect state_of(merger, "a") == :paused
}
