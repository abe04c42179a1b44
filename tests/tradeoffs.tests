// What the rules in README.md and NOTES.md can cost a caller. The owner has accepted each of these.

import feedmerge { Limits, Options }
import ./helpers { at, clock, drain, just_past, merger_of, send, send_all, state_of, tick_at }

const options = Options { watermark: :fixed_lag(2s), idle_after: 10s, max_lead: 5s }

test "with no max_jump, a time far in the future pauses its feed, and can make the rest late" {
  var merger = merger_of(["a", "b"], options)
  send(edit merger, "a", 99_000_000_000)
  send(edit merger, "b", 1)
  expect merger.is_paused("a")
  tick_at(edit merger, [0, 10])
  expect merger.watermark == at(99_000_000_000) - 2s
  expect merger.push("b", at(12), "") is :late(_)
}

test "a feed whose items run ahead of its declarations isn't paused" {
  var merger = merger_of(["a", "b"], Options { max_lead: 5s })
  merger.declare("a", at(0))
  merger.declare("b", at(1))
  send(edit merger, "b", 100_000)
  expect merger.holdup() == "a" and not merger.is_paused("b")
}

test "after every feed was idle, an item can be late although it's within its feed's lag" {
  var merger = merger_of(["a"], options)
  send(edit merger, "a", 10)
  tick_at(edit merger, [0, 10])
  expect drain(edit merger) == "a10" and merger.status("a")?.watermark == at(8)
  expect merger.push("a", at(each(9, 10)), "") is :late(_)
}

test "a stale reading that doesn't go backward shortens a timeout" {
  var merger = merger_of(["a"], options)
  merger.tick(clock(0))
  reading = clock(1)
  send(edit merger, "a", 100)  // Suppose that this comes 99 seconds after the reading.
  merger.tick(reading)
  merger.tick(clock(100))
  expect state_of(merger, "a") == :idle
}

test "after a reading far in the future, nobody is set aside" {
  var merger = merger_of(["a"], options)
  merger.tick(MonotonicTime.distant_future())
  tick_at(edit merger, [0, 1000])
  expect merger.holdup() == "a"
}

test "a feed that's heard from but never advances holds the merge up" {
  var merger = merger_of(["a", "b"], options)
  send(edit merger, "b", 100)
  for seconds in 0..100 {
    merger.declare("a", at(0))
    merger.tick(clock(seconds))
  }

  expect merger.holdup() == "a" and merger.is_paused("b") and drain(edit merger) == ""
}

const wary = Options { ..options, max_jump: 60s }

test "a wrong time within the allowance is believed, and items are late until they reach it" {
  var merger = merger_of(["a"], wary)
  send_all(edit merger, "a", [10, 70])
  expect merger.push("a", at(each(11, 67)), "") is :late(_)
  send(edit merger, "a", 68)
}

test "a first time that's far too early shuts the true ones out, until a declaration" {
  var merger = merger_of(["a"], wary)
  send(edit merger, "a", 0)
  expect merger.push("a", at(1_800_000_000), "") is :too_far(_)
  merger.declare("a", at(1_799_999_998))
  send(edit merger, "a", 1_800_000_000)
}

test "a first time that's far too late makes the rest late, unless a start was declared" {
  var trusting = merger_of(["a"], wary), started = merger_of(["a"], wary)
  send(edit trusting, "a", 99_000_000_000)
  expect trusting.push("a", at(10), "") is :late(_)

  started.declare("a", at(0))
  expect started.push("a", at(99_000_000_000), "") is :too_far(_)
  send(edit started, "a", 10)
}

test "a slow link shuts out a feed that was quiet, unless max_jump covers its delay" {
  jump = each(60s, 91s)
  var merger = merger_of(["a", "slow"], Options { watermark: :fixed_lag(0s), max_jump: jump })
  for now in 0..300 {
    send(edit merger, "slow", now - 90)
    if now >= 100 {
      expect (merger.push("a", at(now), "") is :too_far(_)) == (jump == 60s)
    }

    merger.tick(clock(now))
  }
}

test "a declaration far ahead lets every earlier time through, but leaving instead doesn't" {
  var merger = merger_of(["a", "b"], wary)
  send(edit merger, "a", 10)
  declares = each(true, false)
  if declares { merger.declare("b", at(200_000)) }
  merger.leave("b")
  expect (merger.push("a", at(150_000), "") is :accepted) == declares
}

test "with a count below what they send within their lag, feeds take turns" {
  var merger = merger_of(["a", "b"], Options { watermark: :fixed_lag(10s), pause_above: 5 })
  for seconds in 0..20 {
    for id in ["a", "b"] { send(edit merger, id, seconds) }
  }

  for seconds in 20..30 {
    send(edit merger, "a", seconds)
    expect merger.is_paused("a")
    send(edit merger, "b", seconds)
    expect not merger.is_paused("a")
  }
}

test "a limit can overtake a paused feed's unread items" {
  var merger = merger_of(["a", "b", "c"], Options { watermark: :fixed_lag(0s), pause_above: 1 })
  merger.set_limits(Limits { max_wait: 10s })
  send_all(edit merger, "a", [1, 2])
  send(edit merger, "c", 5)
  expect merger.is_paused("a")
  tick_at(edit merger, [0, 10])
  expect merger.push("a", at(3), "") is :late(_)
}

test "paused feeds that have died time out one after another, unless there's a max_wait" {
  (limits, all_out) = each((Limits {}, 32), (Limits { max_wait: 10s }, 10))
  var merger = merger_of(["a", "b", "c"], options)
  merger.set_limits(limits)
  for i, id in merger.feed_ids() { send(edit merger, id, i * 10) }
  for now in 0..=all_out {
    merger.tick(clock(now))
    expect (merger.watermark > at(20)) == (now == all_out)
  }
}

test "with a limit, a feed that's stuck no longer holds the merge up, and its items are late" {
  var merger = merger_of(["a", "b"], Options { watermark: :fixed_lag(2s) })
  merger.set_limits(each(Limits { max_wait: 10s }, Limits { max_held: 10 }))
  for seconds in 1..=1200 {
    send(edit merger, "b", seconds)
    outcome = merger.push("a", at(1), "")
    if seconds > 11 { expect outcome is :late(_) }
    merger.tick(clock(seconds))
  }

  expect merger.holdup() == "a" and merger.watermark == just_past(1190)
}

test "with a limit, one fast clock makes the other feeds' items late" {
  var merger = merger_of(["a", "fast"], Options { watermark: :fixed_lag(2s) })
  merger.set_limits(each(Limits { max_wait: 10s }, Limits { max_held: 10 }))
  for seconds in 0..100 {
    outcome = merger.push("a", at(seconds), "")
    if seconds > 10 { expect outcome is :late(_) }
    send(edit merger, "fast", seconds + 60)
    merger.tick(clock(seconds))
  }
}

test "with max_wait, one wrong time makes the rest late, even while they're active" {
  var merger = merger_of(["a", "b"], Options { watermark: :fixed_lag(2s) })
  merger.set_limits(Limits { max_wait: 10s })
  send(edit merger, "a", 99_000_000_000)
  for seconds in 0..=10 {
    send(edit merger, "b", seconds)
    merger.tick(clock(seconds))
  }

  expect merger.push("b", at(11), "") is :late(_)
}

test "an item can be held for max_wait and nearly two intervals between ticks" {
  var merger = merger_of(["a"])
  merger.set_limits(Limits { max_wait: 11s })
  merger.tick(clock(0))
  send(edit merger, "a", 0)
  tick_at(edit merger, [10, 20])
  expect drain(edit merger) == ""
  merger.tick(clock(30))
  expect drain(edit merger) == "a0"
}

test "after a reading far in the future, no wait starts" {
  var merger = merger_of(["a"])
  merger.set_limits(Limits { max_wait: 10s })
  merger.tick(MonotonicTime.distant_future())
  send(edit merger, "a", 0)
  tick_at(edit merger, [0, 1000])
  expect drain(edit merger) == ""
}
