// Pauses, while `max_wait` is taking the merge past a feed that's stuck.

import feedmerge { Limits, Merger, Options }
import random
import ./helpers {
  at, clock, drain, held_up, just_past, pausing_above, send, send_all, state_of, tick_at,
}

const leashed = Options { watermark: :fixed_lag(0s), max_lead: 5s }
const ten_seconds = Limits { max_wait: 10s }

// `max_wait` has released a's 1 and 2, and a would be paused by the usual rules.
fn overtaken(a: Options = pausing_above(1), b: Options = Options {}) -> Merger<Text, Text> {
  var merger = held_up(a, ten_seconds, b)
  send_all(edit merger, "a", [1, 2])
  expect merger.is_paused("a")
  tick_at(edit merger, [0, 10])
  expect drain(edit merger) == "a1 a2"
  send_all(edit merger, "a", [11, 12, 13])
  expect state_of(merger, "a") == :running
  merger
}

test "no feed is paused until the one that was overtaken is level, or ahead" {
  var merger = overtaken(each(pausing_above(1), leashed))
  merger.declare("b", at(2))
  expect not merger.is_paused("a")
  merger.declare("b", each(just_past(2), at(3)))
  expect merger.is_paused("a")
}

test "removing max_wait ends the spell, and neither setting it again nor max_held starts one" {
  var merger = held_up(leashed, ten_seconds)
  send(edit merger, "a", 1)
  tick_at(edit merger, [0, 10])
  send(edit merger, "a", 20)
  expect state_of(merger, "a") == :running
  merger.set_limits(Limits {})
  expect merger.is_paused("a")
  merger.set_limits(Limits { max_wait: 10s, max_held: 1 })
  expect merger.is_paused("a")
  send(edit merger, "a", 30)
  expect merger.watermark == just_past(20) and merger.forced() == 2 and merger.is_paused("a")
}

test "a shorter max_wait that releases an item starts a spell" {
  var merger = held_up(leashed, ten_seconds)
  send(edit merger, "a", 1)
  tick_at(edit merger, [0, 5])
  send(edit merger, "a", 20)
  expect merger.is_paused("a")
  merger.set_limits(Limits { max_wait: 5s })
  expect merger.forced() == 1 and not merger.is_paused("a")
}

test "a feed that joins behind prolongs a spell, but doesn't start one" {
  var merger = overtaken()
  merger.join("c")
  merger.declare("b", at(3))
  expect not merger.is_paused("a")
  merger.declare("c", at(3))
  expect merger.is_paused("a")
  merger.join("d")
  expect merger.is_paused("a")
}

test "a spell goes on if max_held overtakes a feed in the push with which it catches up" {
  var merger = overtaken(b: Options { watermark: :fixed_lag(0s) })
  merger.set_limits(Limits { max_wait: 10s, max_held: 3 })
  send(edit merger, "b", 3)
  expect merger.watermark == just_past(3) and not merger.is_paused("a")
}

type Ending = push | declaration | leaving | timeout | removal

test "whichever call ends a spell pauses a feed at once, which later has its whole timeout" {
  a = Options { ..pausing_above(1), idle_after: 8s }
  var merger = overtaken(a, Options { watermark: :fixed_lag(0s), idle_after: 12s })
  merger.join("c")
  merger.declare("c", at(3))
  merger.tick(clock(11))
  match each(Ending.all) {
    :push => send(edit merger, "b", 3)
    :declaration => merger.declare("b", at(3))
    :leaving => merger.leave("b")
    :timeout => merger.tick(clock(12))
    :removal => merger.set_limits(Limits {})
  }

  expect merger.is_paused("a")
  for id in merger.feed_ids() {
    if id != "a" { merger.leave(id) }
  }

  tick_at(edit merger, [19, 26])
  expect state_of(merger, "a") == :running
  merger.tick(clock(27))
  expect state_of(merger, "a") == :idle
}

test "a reader that obeys the pauses gets each item max_wait after it arrived" {
  var merger = held_up(each(pausing_above(1), leashed), ten_seconds), sent = 0, last: Moment? = none
  for now in 0..=100 {
    while sent <= now and not merger.is_paused("a") {
      send(edit merger, "a", sent)
      sent += 1
    }

    merger.tick(clock(now))
    while merger.next() is some(item) { last = item.time }
  }

  expect last == at(90) and sent == 101
}

fn random_options(edit rng: random.Rng) -> Options {
  Options {
    watermark: :fixed_lag(rng.below(4) * 1s),
    max_lead: if rng.below(3) == 0 { none } else { rng.below(8) * 1s },
    pause_above: if rng.below(3) == 0 { none } else { rng.below(8) },
  }
}

// Feed 0 is stuck. What was unread when `max_wait` first acted has its own wait to sit out.
test "whatever the options, a stuck feed only delays an obedient reader by max_wait" (seed: u64) {
  var merger = Merger<Int, Int>.new(), rng = random.new(seed)
  wait = rng.below(12)
  rate = 1 + rng.below(4)
  is_silent = each(false, true)
  var sent = List.filled(2 + rng.below(3), 0)
  for id in 0..sent.size { merger.join(id, random_options(edit rng)) }
  merger.set_limits(Limits { max_wait: wait * 1s })
  for now in 0..60 {
    if not is_silent { _ = merger.push(0, at(0), 0) }
    for id in 1..sent.size {
      while sent[id] / rate <= now and not merger.is_paused(id) {
        _ = merger.push(id, at(sent[id] / rate), 0)
        sent[id] += 1
      }
    }

    merger.tick(clock(now))
    if now > 2 * wait { expect merger.watermark == just_past(now - wait) }
  }
}

test "a spell ends when the overtaken feed is set aside, and its waking doesn't start another" {
  var merger = overtaken(b: Options { idle_after: 15s })
  merger.tick(clock(15))
  expect state_of(merger, "b") == :idle and merger.watermark == at(13) and merger.forced() == 2
  merger.declare("b", at(0))
  expect merger.holdup() == "b" and state_of(merger, "a") == :running
  send(edit merger, "a", 14)
  expect state_of(merger, "a") == :paused
}

test "a spell that starts as both limits are set lasts until the feed has caught up with both" {
  var merger = held_up(pausing_above(0), ten_seconds)
  send(edit merger, "a", 1)
  merger.tick(clock(0))
  send_all(edit merger, "a", [2, 3, 4])
  merger.tick(clock(5))
  expect state_of(merger, "a") == :paused

  merger.set_limits(Limits { max_wait: 5s, max_held: 1 })
  expect merger.watermark == just_past(3) and merger.forced() == 3
  expect state_of(merger, "a") == :running
  merger.declare("b", at(3))
  expect state_of(merger, "a") == :running
  merger.declare("b", just_past(3))
  expect state_of(merger, "a") == :paused
}
