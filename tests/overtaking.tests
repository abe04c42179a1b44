// Pauses, while `max_wait` is taking the merge past a feed that's stuck.

import feedmerge { Limits, Merger, Options }
import random
import ./helpers { at, clock, drain, merger_of, send }

const counted = Options { watermark: :fixed_lag(0s), pause_above: 1 }
const leashed = Options { watermark: :fixed_lag(0s), max_lead: 5s }

// b is active, but silent.
fn stuck(a: Options, b: Options = Options {}) -> Merger<Text, Text> {
  var merger = merger_of(["b"], b)
  merger.join("a", a)
  merger.set_limits(Limits { max_wait: 10s })
  merger
}

// `max_wait` has released a's 1 and 2, and a would be paused by the usual rules.
fn overtaken(a: Options = counted, b: Options = Options {}) -> Merger<Text, Text> {
  var merger = stuck(a, b)
  for seconds in [1, 2] { send(edit merger, "a", seconds) }
  expect merger.is_paused("a")
  for seconds in [0, 10] { merger.tick(clock(seconds)) }
  expect drain(edit merger) == "a1 a2"
  for seconds in [11, 12, 13] { send(edit merger, "a", seconds) }
  expect merger.status("a")?.state == :running and not merger.is_paused("a")
  merger
}

test "no feed is paused until the one that was overtaken is level, or ahead" {
  var merger = overtaken(each(counted, leashed))
  merger.declare("b", at(2))
  expect not merger.is_paused("a")
  merger.declare("b", each(at(2) + 1us, at(3)))
  expect merger.is_paused("a")
}

test "removing max_wait ends the spell, and neither setting it again nor max_held starts one" {
  var merger = stuck(leashed)
  send(edit merger, "a", 1)
  for seconds in [0, 10] { merger.tick(clock(seconds)) }
  send(edit merger, "a", 20)
  expect merger.status("a")?.state == :running
  merger.set_limits(Limits {})
  expect merger.is_paused("a")
  merger.set_limits(Limits { max_wait: 10s, max_held: 1 })
  expect merger.is_paused("a")
  send(edit merger, "a", 30)
  expect merger.watermark == at(20) + 1us and merger.forced() == 2 and merger.is_paused("a")
}

test "a shorter max_wait that releases an item starts a spell" {
  var merger = stuck(leashed)
  send(edit merger, "a", 1)
  for seconds in [0, 5] { merger.tick(clock(seconds)) }
  send(edit merger, "a", 20)
  expect merger.is_paused("a")
  merger.set_limits(Limits { max_wait: 5s })
  expect merger.forced() == 1 and not merger.is_paused("a")
}

test "a feed that joins behind prolongs a spell, but doesn't start one" {
  var merger = overtaken()
  merger.join("c")
  merger.declare("b", at(3))
  expect not merger.is_paused("a")
  merger.declare("c", at(3))
  expect merger.is_paused("a")
  merger.join("d")
  expect merger.is_paused("a")
}

test "a spell goes on if max_held overtakes a feed in the push with which it catches up" {
  var merger = overtaken(b: Options { watermark: :fixed_lag(0s) })
  merger.set_limits(Limits { max_wait: 10s, max_held: 3 })
  send(edit merger, "b", 3)
  expect merger.watermark == at(3) + 1us and not merger.is_paused("a")
}

type Ending = push | declaration | leaving | timeout | removal

test "whichever call ends a spell pauses a feed at once, which later has its whole timeout" {
  a = Options { ..counted, idle_after: 8s }
  var merger = overtaken(a, Options { watermark: :fixed_lag(0s), idle_after: 12s })
  merger.join("c")
  merger.declare("c", at(3))
  merger.tick(clock(11))
  match each(Ending.all) {
    :push => send(edit merger, "b", 3)
    :declaration => merger.declare("b", at(3))
    :leaving => merger.leave("b")
    :timeout => merger.tick(clock(12))
    :removal => merger.set_limits(Limits {})
  }

  expect merger.is_paused("a")
  for id in merger.feed_ids() {
    if id != "a" { merger.leave(id) }
  }

  for seconds in [19, 26] { merger.tick(clock(seconds)) }
  expect merger.status("a")?.state == :running
  merger.tick(clock(27))
  expect merger.status("a")?.state == :idle
}

test "a reader that obeys the pauses gets each item max_wait after it arrived" {
  var merger = stuck(each(counted, leashed)), sent = 0, last: Moment? = none
  for now in 0..=100 {
    while sent <= now and not merger.is_paused("a") {
      send(edit merger, "a", sent)
      sent += 1
    }

    merger.tick(clock(now))
    while merger.next() is some(item) { last = item.time }
  }

  expect last == at(90) and sent == 101
}

fn random_options(edit rng: random.Rng) -> Options {
  Options {
    watermark: :fixed_lag(rng.below(4) * 1s),
    max_lead: if rng.below(3) == 0 { none } else { rng.below(8) * 1s },
    pause_above: if rng.below(3) == 0 { none } else { rng.below(8) },
  }
}

// Feed 0 is stuck. What was unread when `max_wait` first acted has its own wait to sit out.
test "whatever the options, a stuck feed only delays an obedient reader by max_wait" (seed: u64) {
  var merger = Merger<Int, Int>.new(), rng = random.new(seed)
  wait = rng.below(12)
  rate = 1 + rng.below(4)
  is_silent = each(false, true)
  var sent = List.filled(2 + rng.below(3), 0)
  for id in 0..sent.size { merger.join(id, random_options(edit rng)) }
  merger.set_limits(Limits { max_wait: wait * 1s })
  for now in 0..60 {
    if not is_silent { _ = merger.push(0, at(0), 0) }
    for id in 1..sent.size {
      while sent[id] / rate <= now and not merger.is_paused(id) {
        _ = merger.push(id, at(sent[id] / rate), 0)
        sent[id] += 1
      }
    }

    merger.tick(clock(now))
    if now > 2 * wait { expect merger.watermark == at(now - wait) + 1us }
  }
}

test "a spell ends when the overtaken feed is set aside, and its waking doesn't start another" {
  var merger = overtaken(b: Options { idle_after: 15s })
  merger.tick(clock(15))
  expect merger.status("b")?.state == :idle and merger.watermark == at(13) and merger.forced() == 2
  merger.declare("b", at(0))
  expect merger.holdup() == "b" and merger.status("a")?.state == :running
  send(edit merger, "a", 14)
  expect merger.status("a")?.state == :paused
}

test "a spell that starts as both limits are set lasts until the feed has caught up with both" {
  var merger = stuck(Options { ..counted, pause_above: 0 })
  send(edit merger, "a", 1)
  merger.tick(clock(0))
  for seconds in [2, 3, 4] { send(edit merger, "a", seconds) }
  merger.tick(clock(5))
  expect merger.status("a")?.state == :paused

  merger.set_limits(Limits { max_wait: 5s, max_held: 1 })
  expect merger.watermark == at(3) + 1us and merger.forced() == 3
  expect merger.status("a")?.state == :running
  merger.declare("b", at(3))
  expect merger.status("a")?.state == :running
  merger.declare("b", at(3) + 1us)
  expect merger.status("a")?.state == :paused
}
