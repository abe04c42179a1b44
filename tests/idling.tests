// Setting silent feeds aside, and what the combined watermark does meanwhile.

import feedmerge { Options, beginning_of_time }
import ./helpers {
  at, clock, closed_until_monday, drain, just_past, merger_of, monday, send, send_all, state_of,
  tick_at,
}

const options = Options { watermark: :fixed_lag(0s), idle_after: 10s }

test "a silent feed is set aside when its time is up, and no sooner" {
  var merger = merger_of(["a", "b"], options)
  merger.tick(clock(0))
  send_all(edit merger, "a", [1, 2])
  merger.tick(clock(10) - 1us)
  expect drain(edit merger) == "" and merger.holdup() == "b"
  merger.tick(clock(10))
  expect drain(edit merger) == "a1" and merger.holdup() == "a"
}

test "a feed with no timeout is waited for" {
  var merger = merger_of(["a"])
  merger.tick(clock(0))
  merger.tick(MonotonicTime.distant_future())
  expect merger.holdup() == "a"
}

test "a heartbeat or a late item starts the timeout again" {
  var merger = merger_of(["a"], options)
  merger.declare("a", at(5))
  merger.tick(clock(0))
  if each(true, false) {
    merger.declare("a", at(5))
  } else {
    expect merger.push("a", at(1), "") is :late(_)
  }

  tick_at(edit merger, [10, 19])
  expect merger.holdup() == "a"
  merger.tick(clock(20))
  expect merger.holdup() is none
}

test "a feed that wakes up holds the combined watermark, and doesn't pull it back" {
  var merger = merger_of(["a", "b"], options)
  send(edit merger, "b", 1)
  merger.tick(clock(0))
  send(edit merger, "a", 50)
  merger.tick(clock(10))
  expect merger.watermark == at(50)

  expect merger.push("b", at(2), "") is :late(_)
  send(edit merger, "a", 70)
  expect merger.watermark == at(50) and merger.holdup() == "b"
  send(edit merger, "b", 60)
  expect merger.watermark == at(60) and drain(edit merger) == "b1 a50"
}

test "when every feed is silent, no item is stranded, and the first to wake carries on alone" {
  var merger = merger_of(["a", "b"], options)
  send(edit merger, "a", 7)
  send(edit merger, "b", 3)
  tick_at(edit merger, [0, 10])
  expect drain(edit merger) == "b3 a7" and merger.watermark == just_past(7)
  send_all(edit merger, "b", [8, 9])
  expect drain(edit merger) == "b8"
}

test "a feed that was set aside ahead of the others counts again as soon as it wakes" {
  var merger = merger_of(["a", "b"], options)
  merger.declare("a", at(100))
  tick_at(edit merger, [0, 10])
  send(edit merger, "a", 5)
  expect merger.watermark == just_past(5) and drain(edit merger) == "a5"
  merger.leave("b")
  expect merger.watermark == at(100)
}

test "a clock that goes backward sets nobody aside" {
  var merger = merger_of(["a"], options)
  tick_at(edit merger, [100, 0, 50])
  expect merger.holdup() == "a"
}

test "a stale reading of the clock doesn't backdate a silence" {
  var merger = merger_of(["a"], options)
  merger.tick(clock(100))
  send(edit merger, "a", 1)
  tick_at(edit merger, [0, 50, 101, 110])
  expect merger.holdup() == "a"
  merger.tick(clock(111))
  expect merger.holdup() is none
}

test "a second tick at the same time still counts" {
  var merger = merger_of(["a"], options)
  merger.tick(clock(100))
  send(edit merger, "a", 1)
  tick_at(edit merger, [100, 110])
  expect merger.holdup() is none
}

test "it takes two ticks to set a feed aside, even with a timeout of 0s" {
  var merger = merger_of(["a"], Options { ..options, idle_after: 0s })
  send(edit merger, "a", 10)
  merger.tick(clock(5))
  expect state_of(merger, "a") == :running and drain(edit merger) == ""
  merger.tick(clock(5))
  expect state_of(merger, "a") == :idle and drain(edit merger) == "a10"
  expect merger.watermark == just_past(10)
}

// A feed that has declared far ahead, beside one that falls idle.

test "a declaration far ahead doesn't make an idle feed's next item late" {
  var merger = closed_until_monday()
  expect state_of(merger, "a") == :idle and drain(edit merger) == "a10"
  expect merger.watermark == just_past(10)
  expect state_of(merger, "b") == :running and merger.holdup() == "b"
  send(edit merger, "a", 41)
  expect merger.watermark == at(41) and merger.holdup() == "a" and merger.is_paused("b")
}

test "an item that's accepted lets the combined watermark follow, as far as the active feeds allow" {
  var merger = closed_until_monday()
  send(edit merger, "b", 20)
  expect merger.watermark == just_past(20) and drain(edit merger) == "a10 b20"
  send(edit merger, "b", monday + 5)
  expect merger.watermark == at(monday)
  expect merger.push("a", at(41), "") is :late(_)
}

test "when the idle feed leaves, the combined watermark follows the declaration at once" {
  var merger = closed_until_monday()
  merger.leave("a")
  expect merger.watermark == at(monday)
}

test "while a feed is idle, declarations alone don't move the combined watermark" {
  var merger = merger_of(["b"])
  merger.join("a", Options { idle_after: 30s })
  merger.declare("b", at(100))
  tick_at(edit merger, [0, 30])
  expect state_of(merger, "a") == :idle and merger.watermark == beginning_of_time
  merger.declare("a", at(50))
  expect merger.watermark == at(50)
}

test "the combined watermark stays at the newest item until the last idle feed wakes or leaves" {
  var merger = merger_of(["a", "b"], Options { idle_after: 30s })
  merger.join("c")
  send(edit merger, "c", 10)
  merger.declare("c", at(500))
  tick_at(edit merger, [0, 30])
  for id in ["a", "b"] { expect state_of(merger, id) == :idle }
  expect merger.watermark == just_past(10)

  merger.declare("a", at(400))
  expect state_of(merger, "a") == :running and merger.holdup() == "a"
  expect merger.watermark == just_past(10)
  merger.leave("b")
  expect merger.watermark == at(400)
}
