import feedmerge { Limits, Merger, Options }
import sim
import tasks
import ./helpers { at, clock, drain, send }

const lagging = Options { watermark: :fixed_lag(2s) }

// With the default options, b holds everything up.
fn held_up(limits: Limits, a: Options = lagging, b: Options = Options {}) -> Merger<Text, Text> {
  var merger = Merger<Text, Text>.new()
  merger.join("a", a)
  merger.join("b", b)
  merger.set_limits(limits)
  merger
}

fn just_past(seconds: Int) -> Moment { at(seconds) + 1us }

test "max_held releases the earliest items, with their ties, and doesn't count the untaken" {
  var merger = held_up(Limits { max_held: 2 })
  for seconds in [10, 12, 14] { send(edit merger, "a", seconds) }
  expect merger.watermark == just_past(10) and merger.size() == 3
  for seconds in [11, 12] {
    send(edit merger, "b", seconds)
    expect merger.watermark == just_past(seconds)
  }

  expect merger.size() == 5 and merger.forced() == 4
  expect drain(edit merger) == "a10 b11 a12 b12"
}

test "a new max_held acts at once, and removing it takes nothing back" {
  var merger = held_up(Limits {})
  for seconds in 1..=5 { send(edit merger, "a", seconds) }
  for limits in [Limits { max_held: 1 }, Limits {}] {
    merger.set_limits(limits)
    expect merger.watermark == just_past(4) and merger.forced() == 4
  }

  merger.set_limits(Limits { max_held: 0 })
  expect merger.watermark == just_past(5)
  send(edit merger, "a", 6)
  expect merger.push("a", at(6), "") is :late(_)
  expect merger.forced() == 6
}

test "what a push releases by its feed's watermark isn't forced" {
  var merger = held_up(Limits { max_held: 1 })
  merger.leave("b")
  for seconds in [10, 20] { send(edit merger, "a", seconds) }
  expect merger.watermark == at(18) and merger.forced() == 0
  send(edit merger, "a", 21)
  expect merger.watermark == just_past(20) and merger.forced() == 1
}

test "a feed that max_held resumes has its whole timeout" {
  var merger = held_up(Limits { max_held: 1 }, Options { ..lagging, max_lead: 5s, idle_after: 10s })
  send(edit merger, "a", 100)
  merger.tick(clock(0))
  send(edit merger, "b", 101)
  for seconds in [50, 59] { merger.tick(clock(seconds)) }
  expect merger.status("a")?.state == :running
  merger.tick(clock(60))
  expect merger.status("a")?.state == :idle
}

fn with_max_held(count: Int) -> Limits { Limits { max_held: count } }

test "a negative max_held panics, and any other is allowed" {
  sim.allow_panics(1)
  for count in [0, Int.max_value()] { expect tasks.isolated(() => with_max_held(count)) succeeds }
  expect tasks.isolated(() => with_max_held(-1)) fails tasks.StopReport { .. }
}
