import feedmerge { Options }
import ./helpers {
  at, clock, drain, just_past, last_moment, merger_of, send, send_all, state_of, tick_at,
}

const options = Options { watermark: :fixed_lag(0s), idle_after: 10s }

test "a silent feed is set aside when its time is up, and no sooner" {
  var merger = merger_of(["a", "b"], options)
  merger.tick(clock(0))
  send_all(edit merger, "a", [1, 2])
  merger.tick(clock(10) - 1us)
  expect drain(edit merger) == "" and merger.holdup() == "b"
  merger.tick(clock(10))
  expect drain(edit merger) == "a1" and merger.holdup() == "a"
}

test "a feed with no timeout is waited for" {
  var merger = merger_of(["a"])
  merger.tick(clock(0))
  merger.tick(MonotonicTime.distant_future())
  expect merger.holdup() == "a"
}

test "a heartbeat or a late item starts the timeout again" {
  var merger = merger_of(["a"], options)
  merger.declare("a", at(5))
  merger.tick(clock(0))
  if each(true, false) {
    merger.declare("a", at(5))
  } else {
    expect merger.push("a", at(1), "") is :late(_)
  }

  tick_at(edit merger, [10, 19])
  expect merger.holdup() == "a"
  merger.tick(clock(20))
  expect merger.holdup() is none
}

test "a feed that wakes up holds the combined watermark, and doesn't pull it back" {
  var merger = merger_of(["a", "b"], options)
  send(edit merger, "b", 1)
  merger.tick(clock(0))
  send(edit merger, "a", 50)
  merger.tick(clock(10))
  expect merger.watermark == at(50)

  expect merger.push("b", at(2), "") is :late(_)
  send(edit merger, "a", 70)
  expect merger.watermark == at(50) and merger.holdup() == "b"
  send(edit merger, "b", 60)
  expect merger.watermark == at(60) and drain(edit merger) == "b1 a50"
}

test "when every feed is silent, no item is stranded, and the first to wake carries on alone" {
  var merger = merger_of(["a", "b"], options)
  send(edit merger, "a", 7)
  send(edit merger, "b", 3)
  tick_at(edit merger, [0, 10])
  expect drain(edit merger) == "b3 a7" and merger.watermark == just_past(7)
  send_all(edit merger, "b", [8, 9])
  expect drain(edit merger) == "b8"
}

test "a feed that was set aside ahead of the others counts again as soon as it wakes" {
  var merger = merger_of(["a", "b"], options)
  merger.declare("a", at(100))
  tick_at(edit merger, [0, 10])
  send(edit merger, "a", 5)
  expect merger.watermark == just_past(5) and drain(edit merger) == "a5"
  merger.leave("b")
  expect merger.watermark == at(100)
}

test "a clock that goes backward sets nobody aside" {
  var merger = merger_of(["a"], options)
  tick_at(edit merger, [100, 0, 50])
  expect merger.holdup() == "a"
}

test "a stale reading of the clock doesn't backdate a silence" {
  var merger = merger_of(["a"], options)
  merger.tick(clock(100))
  send(edit merger, "a", 1)
  tick_at(edit merger, [0, 50, 101, 110])
  expect merger.holdup() == "a"
  merger.tick(clock(111))
  expect merger.holdup() is none
}

test "a second tick at the same time still counts" {
  var merger = merger_of(["a"], options)
  merger.tick(clock(100))
  send(edit merger, "a", 1)
  tick_at(edit merger, [100, 110])
  expect merger.holdup() is none
}

test "it takes two ticks to set a feed aside, even with a timeout of 0s" {
  var merger = merger_of(["a"], Options { ..options, idle_after: 0s })
  send(edit merger, "a", 10)
  merger.tick(clock(5))
  expect state_of(merger, "a") == :running and drain(edit merger) == ""
  merger.tick(clock(5))
  expect state_of(merger, "a") == :idle and drain(edit merger) == "a10"
  expect merger.watermark == just_past(10)
}

test "a call that's refused isn't a sign of life" {
  var merger = merger_of(["a"], Options { idle_after: 10s })
  merger.tick(clock(0))
  expect merger.push("a", last_moment, "") fails :time_out_of_range
  expect merger.join("a") fails :already_joined
  merger.tick(clock(10))
  expect state_of(merger, "a") == :idle
}
