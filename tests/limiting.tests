// What `max_wait` and `max_held` release.

import feedmerge { Limits, Options, Status, beginning_of_time }
import ./helpers { at, clock, drain, held_up, just_past, send, send_all, state_of, tick_at }

const lagging = Options { watermark: :fixed_lag(2s) }

test "max_wait overtakes a feed, which carries on from there" {
  var merger = held_up(lagging, Limits { max_wait: 10s })
  send(edit merger, "a", 20)
  merger.tick(clock(100))
  send(edit merger, "a", 25)
  for now in [clock(105), clock(110) - 1us] { merger.tick(now) }
  expect drain(edit merger) == ""

  merger.tick(clock(110))
  expect drain(edit merger) == "a20" and merger.watermark == just_past(20) and merger.forced() == 1
  expect merger.holdup() == "b"
  expect merger.status("b") == Status { state: :running, watermark: beginning_of_time, lag: none }
  expect merger.push("b", at(20), "") is :late(_)
  send(edit merger, "b", 21)

  merger.tick(clock(115))
  expect drain(edit merger) == "b21 a25" and merger.forced() == 3
}

test "a wait that's over releases earlier items and ties, however briefly they've waited" {
  var merger = held_up(lagging, Limits { max_wait: 10s })
  send(edit merger, "b", 30)
  tick_at(edit merger, [0, 9])
  send_all(edit merger, "a", [30, 15, 31])
  merger.tick(clock(10))
  expect drain(edit merger) == "a15 a30 b30" and merger.size() == 1 and merger.forced() == 3
}

test "what a tick releases by setting a feed aside isn't forced" {
  var merger = held_up(lagging, Limits { max_wait: 10s }, b: Options { idle_after: 10s })
  send_all(edit merger, "a", [10, 20])
  tick_at(edit merger, [0, 10])
  expect state_of(merger, "b") == :idle and drain(edit merger) == "a10 a20"
  expect merger.watermark == just_past(20) and merger.forced() == 1
}

test "changing max_wait keeps the waits so far, and removing it forgets them" {
  var merger = held_up(lagging)
  send(edit merger, "a", 10)
  tick_at(edit merger, [0, 50])
  merger.set_limits(Limits { max_wait: 30s })
  tick_at(edit merger, [60, 70, 5])
  expect drain(edit merger) == ""
  merger.set_limits(Limits { max_wait: 10s })
  expect drain(edit merger) == "a10"

  send(edit merger, "a", 20)
  merger.tick(clock(80))
  for limits in [Limits {}, Limits { max_wait: 10s }] { merger.set_limits(limits) }
  merger.tick(clock(90))
  expect drain(edit merger) == ""
  merger.tick(clock(100))
  expect drain(edit merger) == "a20"
}

test "the limits cover a feed that has left, but not an item that was handed back" {
  var merger = held_up(Options { ..lagging, max_jump: 60s }, Limits { max_wait: 0s, max_held: 1 })
  send(edit merger, "a", 10)
  expect merger.push("a", at(5000), "") is :too_far(_)
  merger.leave("a")
  expect drain(edit merger) == ""
  merger.tick(clock(0))
  expect drain(edit merger) == "a10" and merger.watermark == just_past(10) and merger.forced() == 1
}

test "a stale tick doesn't start a wait" {
  var merger = held_up(lagging, Limits { max_wait: 10s })
  merger.tick(clock(100))
  send(edit merger, "a", 10)
  tick_at(edit merger, [0, 200])
  expect drain(edit merger) == ""
}

test "max_held releases the earliest items, with their ties, and doesn't count the untaken" {
  var merger = held_up(lagging, Limits { max_held: 2 })
  send_all(edit merger, "a", [10, 12, 14])
  expect merger.watermark == just_past(10) and merger.size() == 3
  for seconds in [11, 12] {
    send(edit merger, "b", seconds)
    expect merger.watermark == just_past(seconds)
  }

  expect merger.size() == 5 and merger.forced() == 4
  expect drain(edit merger) == "a10 b11 a12 b12"
}

test "a new max_held acts at once, and removing it takes nothing back" {
  var merger = held_up(lagging)
  for seconds in 1..=5 { send(edit merger, "a", seconds) }
  for limits in [Limits { max_held: 1 }, Limits {}] {
    merger.set_limits(limits)
    expect merger.watermark == just_past(4) and merger.forced() == 4
  }

  merger.set_limits(Limits { max_held: 0 })
  expect merger.watermark == just_past(5)
  send(edit merger, "a", 6)
  expect merger.push("a", at(6), "") is :late(_)
  expect merger.forced() == 6
}

test "what a push releases by its feed's watermark isn't forced" {
  var merger = held_up(lagging, Limits { max_held: 1 })
  merger.leave("b")
  send_all(edit merger, "a", [10, 20])
  expect merger.watermark == at(18) and merger.forced() == 0
  send(edit merger, "a", 21)
  expect merger.watermark == just_past(20) and merger.forced() == 1
}
