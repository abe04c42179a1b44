// A feed that has declared far ahead, as in "closed until Monday", beside one that falls idle.

import feedmerge { Merger, Options, beginning_of_time }
import ./helpers { at, clock, drain, just_past, merger_of, send, state_of, tick_at }

const monday = 200_000

// a has just been set aside, and b is closed.
fn closed() -> Merger<Text, Text> {
  var merger = Merger<Text, Text>.new()
  merger.join("a", Options { watermark: :fixed_lag(0s), idle_after: 30s })
  merger.join("b", Options { idle_after: 30s, max_lead: 300s })
  send(edit merger, "a", 10)
  merger.declare("b", at(monday))
  tick_at(edit merger, [0, 30])
  merger
}

test "a declaration far ahead doesn't make an idle feed's next item late" {
  var merger = closed()
  expect state_of(merger, "a") == :idle and drain(edit merger) == "a10"
  expect merger.watermark == just_past(10)
  expect state_of(merger, "b") == :running and merger.holdup() == "b"
  send(edit merger, "a", 41)
  expect merger.watermark == at(41) and merger.holdup() == "a" and merger.is_paused("b")
}

test "a feed that's paused by another's waking has its whole timeout when it resumes" {
  var merger = closed()
  merger.tick(clock(40))
  send(edit merger, "a", 41)
  tick_at(edit merger, [50, 80])
  expect state_of(merger, "a") == :idle and state_of(merger, "b") == :running
  expect merger.watermark == just_past(41)
  tick_at(edit merger, [90, 119])
  expect state_of(merger, "b") == :running
  merger.tick(clock(120))
  expect state_of(merger, "b") == :idle and merger.watermark == just_past(41)
}

test "so has one that's paused by a join, though no tick finds it paused" {
  var merger = closed()
  merger.tick(clock(40))
  merger.join("c")
  expect merger.is_paused("b")
  merger.leave("c")
  tick_at(edit merger, [70, 99])
  expect state_of(merger, "b") == :running
  merger.tick(clock(100))
  expect state_of(merger, "b") == :idle
}

test "an item that's accepted lets the combined watermark follow, as far as the active feeds allow" {
  var merger = closed()
  send(edit merger, "b", 20)
  expect merger.watermark == just_past(20) and drain(edit merger) == "a10 b20"
  send(edit merger, "b", monday + 5)
  expect merger.watermark == at(monday)
  expect merger.push("a", at(41), "") is :late(_)
}

test "when the idle feed leaves, the combined watermark follows the declaration at once" {
  var merger = closed()
  merger.leave("a")
  expect merger.watermark == at(monday)
}

test "while a feed is idle, declarations alone don't move the combined watermark" {
  var merger = merger_of(["b"])
  merger.join("a", Options { idle_after: 30s })
  merger.declare("b", at(100))
  tick_at(edit merger, [0, 30])
  expect state_of(merger, "a") == :idle and merger.watermark == beginning_of_time
  merger.declare("a", at(50))
  expect merger.watermark == at(50)
}

test "the combined watermark stays at the newest item until the last idle feed wakes or leaves" {
  var merger = merger_of(["a", "b"], Options { idle_after: 30s })
  merger.join("c")
  send(edit merger, "c", 10)
  merger.declare("c", at(500))
  tick_at(edit merger, [0, 30])
  for id in ["a", "b"] { expect state_of(merger, id) == :idle }
  expect merger.watermark == just_past(10)

  merger.declare("a", at(400))
  expect state_of(merger, "a") == :running and merger.holdup() == "a"
  expect merger.watermark == just_past(10)
  merger.leave("b")
  expect merger.watermark == at(400)
}
