import feedmerge { Learning, Options, Status }
import ./helpers { at, clock, drain, just_past, merger_of, send, send_all, state_of, tick_at }

const options = Options { watermark: :fixed_lag(0s), idle_after: 10s, max_lead: 5s }

test "a feed is paused while it's more than its lead ahead" {
  var merger = merger_of(["a", "b"], options)
  send(edit merger, "b", 0)
  send(edit merger, "a", 5)
  expect not merger.is_paused("a")
  merger.declare("a", just_past(5))
  expect merger.is_paused("a") and not merger.is_paused("b")
  send(edit merger, "b", 1)
  expect not merger.is_paused("a")
}

test "a paused feed's items are still accepted" {
  var merger = merger_of(["a", "b"], options)
  send(edit merger, "b", 0)
  send_all(edit merger, "a", [20, 21])
  expect merger.is_paused("a")
  for id in merger.feed_ids() { merger.leave(id) }
  expect drain(edit merger) == "b0 a20 a21"
}

test "nobody runs ahead of a feed that has yet to be heard from, until it's set aside" {
  var merger = merger_of(["a", "b"], options)
  send(edit merger, "a", 0)
  expect merger.is_paused("a") and merger.holdup() == "b"
  tick_at(edit merger, [0, 10])
  expect state_of(merger, "a") == :running and state_of(merger, "b") == :idle
}

test "a paused feed isn't set aside, and has its whole timeout once it resumes" {
  var merger = merger_of(["a"], options)
  merger.join("slow")
  send(edit merger, "a", 100)
  tick_at(edit merger, [0, 1000])
  expect state_of(merger, "a") == :paused
  merger.declare("slow", at(99))
  tick_at(edit merger, [2000, 2009])
  expect state_of(merger, "a") == :running
  merger.tick(clock(2010))
  expect state_of(merger, "a") == :idle
}

test "a straggler that joins far behind pauses nobody who was running" {
  var merger = merger_of(["a"], options)
  send(edit merger, "a", 1000)
  merger.join("b", options)
  expect merger.push("b", at(1), "") is :late(_)
  expect not merger.is_paused("a") and not merger.is_paused("b")
}

test "each feed has a status" {
  var merger = merger_of(["b"])
  merger.join("a", Options { watermark: :learned(Learning { at_most: 1m }) })
  send_all(edit merger, "a", [10, 7])
  merger.declare("b", at(4))
  expect merger.feed_ids() == ["a", "b"]
  expect merger.status("a") == Status { state: :running, watermark: at(10), lag: 3s }
  expect merger.status("b") == Status { state: :running, watermark: at(4), lag: none }
  expect merger.status("c") is none and not merger.is_paused("c")
}
