import feedmerge { Limits, Merger, Options, Status, beginning_of_time }
import sim
import tasks
import ./helpers { at, clock, drain, send }

const lagging = Options { watermark: :fixed_lag(2s) }
const pausable = Options { ..lagging, max_lead: 5s, idle_after: 10s }

// With the default options, b holds everything up.
fn held_up(limits: Limits, a: Options = lagging, b: Options = Options {}) -> Merger<Text, Text> {
  var merger = Merger<Text, Text>.new()
  merger.join("a", a)
  merger.join("b", b)
  merger.set_limits(limits)
  merger
}

fn just_past(seconds: Int) -> Moment { at(seconds) + 1us }

fn tick_at(edit merger: Merger<Text, Text>, readings: [Int]) {
  for seconds in readings { merger.tick(clock(seconds)) }
}

test "max_wait overtakes a feed, which carries on from there" {
  var merger = held_up(Limits { max_wait: 10s })
  send(edit merger, "a", 20)
  merger.tick(clock(100))
  send(edit merger, "a", 25)
  for now in [clock(105), clock(110) - 1us] { merger.tick(now) }
  expect drain(edit merger) == ""

  merger.tick(clock(110))
  expect drain(edit merger) == "a20" and merger.watermark == just_past(20) and merger.forced() == 1
  expect merger.holdup() == "b"
  expect merger.status("b") == Status { state: :running, watermark: beginning_of_time, lag: none }
  expect merger.push("b", at(20), "") is :late(_)
  send(edit merger, "b", 21)

  merger.tick(clock(115))
  expect drain(edit merger) == "b21 a25" and merger.forced() == 3
}

test "a wait that's over releases earlier items and ties, however briefly they've waited" {
  var merger = held_up(Limits { max_wait: 10s })
  send(edit merger, "b", 30)
  tick_at(edit merger, [0, 9])
  for seconds in [30, 15, 31] { send(edit merger, "a", seconds) }
  merger.tick(clock(10))
  expect drain(edit merger) == "a15 a30 b30" and merger.size() == 1 and merger.forced() == 3
}

test "what a tick releases by setting a feed aside isn't forced" {
  var merger = held_up(Limits { max_wait: 10s }, b: Options { idle_after: 10s })
  for seconds in [10, 20] { send(edit merger, "a", seconds) }
  tick_at(edit merger, [0, 10])
  expect merger.status("b")?.state == :idle and drain(edit merger) == "a10 a20"
  expect merger.watermark == just_past(20) and merger.forced() == 1
}

test "a feed that max_wait resumes has its whole timeout" {
  var merger = held_up(Limits { max_wait: 10s }, pausable)
  send(edit merger, "a", 100)
  expect merger.is_paused("a")
  tick_at(edit merger, [0, 10])
  expect drain(edit merger) == "a100" and merger.status("a")?.state == :running
  tick_at(edit merger, [19, 28])
  expect merger.status("a")?.state == :running
  merger.tick(clock(29))
  expect merger.status("a")?.state == :idle
}

test "changing max_wait keeps the waits so far, and removing it forgets them" {
  var merger = held_up(Limits {})
  send(edit merger, "a", 10)
  tick_at(edit merger, [0, 50])
  merger.set_limits(Limits { max_wait: 30s })
  tick_at(edit merger, [60, 70, 5])
  expect drain(edit merger) == ""
  merger.set_limits(Limits { max_wait: 10s })
  expect drain(edit merger) == "a10"

  send(edit merger, "a", 20)
  merger.tick(clock(80))
  for limits in [Limits {}, Limits { max_wait: 10s }] { merger.set_limits(limits) }
  merger.tick(clock(90))
  expect drain(edit merger) == ""
  merger.tick(clock(100))
  expect drain(edit merger) == "a20"
}

test "the limits cover a feed that has left, but not an item that was handed back" {
  var merger = held_up(Limits { max_wait: 0s, max_held: 1 }, Options { ..lagging, max_jump: 60s })
  send(edit merger, "a", 10)
  expect merger.push("a", at(5000), "") is :too_far(_)
  merger.leave("a")
  expect drain(edit merger) == ""
  merger.tick(clock(0))
  expect drain(edit merger) == "a10" and merger.watermark == just_past(10) and merger.forced() == 1
}

test "a stale tick doesn't start a wait" {
  var merger = held_up(Limits { max_wait: 10s })
  merger.tick(clock(100))
  send(edit merger, "a", 10)
  tick_at(edit merger, [0, 200])
  expect drain(edit merger) == ""
}

test "max_held releases the earliest items, with their ties, and doesn't count the untaken" {
  var merger = held_up(Limits { max_held: 2 })
  for seconds in [10, 12, 14] { send(edit merger, "a", seconds) }
  expect merger.watermark == just_past(10) and merger.size() == 3
  for seconds in [11, 12] {
    send(edit merger, "b", seconds)
    expect merger.watermark == just_past(seconds)
  }

  expect merger.size() == 5 and merger.forced() == 4
  expect drain(edit merger) == "a10 b11 a12 b12"
}

test "a new max_held acts at once, and removing it takes nothing back" {
  var merger = held_up(Limits {})
  for seconds in 1..=5 { send(edit merger, "a", seconds) }
  for limits in [Limits { max_held: 1 }, Limits {}] {
    merger.set_limits(limits)
    expect merger.watermark == just_past(4) and merger.forced() == 4
  }

  merger.set_limits(Limits { max_held: 0 })
  expect merger.watermark == just_past(5)
  send(edit merger, "a", 6)
  expect merger.push("a", at(6), "") is :late(_)
  expect merger.forced() == 6
}

test "what a push releases by its feed's watermark isn't forced" {
  var merger = held_up(Limits { max_held: 1 })
  merger.leave("b")
  for seconds in [10, 20] { send(edit merger, "a", seconds) }
  expect merger.watermark == at(18) and merger.forced() == 0
  send(edit merger, "a", 21)
  expect merger.watermark == just_past(20) and merger.forced() == 1
}

test "a feed that max_held resumes has its whole timeout" {
  var merger = held_up(Limits { max_held: 1 }, pausable)
  send(edit merger, "a", 100)
  merger.tick(clock(0))
  send(edit merger, "b", 101)
  for seconds in [50, 59] { merger.tick(clock(seconds)) }
  expect merger.status("a")?.state == :running
  merger.tick(clock(60))
  expect merger.status("a")?.state == :idle
}

fn with_max_wait(micros: Int) -> Limits { Limits { max_wait: micros * 1us } }

test "a negative max_wait panics" {
  sim.allow_panics(1)
  expect tasks.isolated(() => with_max_wait(0)) succeeds
  expect tasks.isolated(() => with_max_wait(-1)) fails tasks.StopReport { .. }
}

fn with_max_held(count: Int) -> Limits { Limits { max_held: count } }

test "a negative max_held panics, and any other is allowed" {
  sim.allow_panics(1)
  for count in [0, Int.max_value()] { expect tasks.isolated(() => with_max_held(count)) succeeds }
  expect tasks.isolated(() => with_max_held(-1)) fails tasks.StopReport { .. }
}
