import feedmerge { Learning, Options, Status }
import ./helpers { at, clock, drain, merger_of, send }

const options = Options { watermark: :fixed_lag(0s), idle_after: 10s, max_lead: 5s }

test "a feed is paused while it's more than its lead ahead" {
  var merger = merger_of(["a", "b"], options)
  send(edit merger, "b", 0)
  send(edit merger, "a", 5)
  expect not merger.is_paused("a")
  merger.declare("a", at(5) + 1us)
  expect merger.is_paused("a") and not merger.is_paused("b")
  send(edit merger, "b", 1)
  expect not merger.is_paused("a")
}

test "a paused feed's items are still accepted" {
  var merger = merger_of(["a", "b"], options)
  send(edit merger, "b", 0)
  for seconds in [20, 21] { send(edit merger, "a", seconds) }
  expect merger.is_paused("a")
  for id in merger.feed_ids() { merger.leave(id) }
  expect drain(edit merger) == "b0 a20 a21"
}

test "nobody runs ahead of a feed that has yet to be heard from, until it's set aside" {
  var merger = merger_of(["a", "b"], options)
  send(edit merger, "a", 0)
  expect merger.is_paused("a") and merger.holdup() == "b"
  for seconds in [0, 10] { merger.tick(clock(seconds)) }
  expect merger.status("a")?.state == :running and merger.status("b")?.state == :idle
}

test "a paused feed isn't set aside, and has its whole timeout once it resumes" {
  var merger = merger_of(["a"], options)
  merger.join("slow")
  send(edit merger, "a", 100)
  for seconds in [0, 1000] { merger.tick(clock(seconds)) }
  expect merger.status("a")?.state == :paused
  merger.declare("slow", at(99))
  for seconds in [2000, 2009] { merger.tick(clock(seconds)) }
  expect merger.status("a")?.state == :running
  merger.tick(clock(2010))
  expect merger.status("a")?.state == :idle
}

test "a straggler that joins far behind pauses nobody who was running" {
  var merger = merger_of(["a"], options)
  send(edit merger, "a", 1000)
  merger.join("b", options)
  expect merger.push("b", at(1), "") is :late(_)
  expect not merger.is_paused("a") and not merger.is_paused("b")
}

test "each feed has a status" {
  var merger = merger_of(["b"])
  merger.join("a", Options { watermark: :learned(Learning { at_most: 1m }) })
  for seconds in [10, 7] { send(edit merger, "a", seconds) }
  merger.declare("b", at(4))
  expect merger.feed_ids() == ["a", "b"]
  expect merger.status("a") == Status { state: :running, watermark: at(10), lag: 3s }
  expect merger.status("b") == Status { state: :running, watermark: at(4), lag: none }
  expect merger.status("c") is none and not merger.is_paused("c")
}
