import feedmerge { Learning, Options, Status, beginning_of_time }
import ./helpers {
  at, clock, drain, just_past, last_moment, merger_of, send, send_too_far, state_of, tick_at,
}

const options = Options { watermark: :fixed_lag(2s), idle_after: 10s, max_lead: 5s, max_jump: 60s }

test "one wrong timestamp doesn't make the real items late" {
  var merger = merger_of(["a", "b"], options)
  for id in ["a", "b"] { send(edit merger, id, 10) }
  send_too_far(edit merger, "a", at(99_000_000_000))
  expect merger.status("a") == Status { state: :running, watermark: at(8), lag: 2s }
  expect merger.size() == 2
  tick_at(edit merger, [0, 10])
  expect drain(edit merger) == "a10 b10"
  expect merger.push("b", at(22), "real") == :accepted
}

test "an item may be exactly its feed's max_jump past the front, whichever feed set that" {
  var merger = merger_of(["a", "b"], options)
  send(edit merger, "a", 10)
  send_too_far(edit merger, "b", just_past(70))
  send(edit merger, "b", 70)
  send(edit merger, "a", 130)
}

test "a quiet night is added to the allowance, until the front moves" {
  var merger = merger_of(["a", "b"], options)
  merger.tick(clock(0))
  send(edit merger, "a", 10)
  tick_at(edit merger, [100, 28_900, 50])
  send_too_far(edit merger, "a", at(28_871))
  send(edit merger, "a", 28_870)
  send_too_far(edit merger, "a", at(28_931))
}

test "items and declarations that don't move the front don't end its standstill" {
  var merger = merger_of(["a", "b"], options)
  send(edit merger, "a", 100)
  merger.tick(clock(0))
  send(edit merger, "b", 99)
  send(edit merger, "a", 100)
  merger.declare("b", at(100))
  merger.tick(clock(5))
  send_too_far(edit merger, "a", at(166))
  send(edit merger, "a", 165)
}

test "an item that's too far ahead isn't a sign of life" {
  var merger = merger_of(["a", "b"], options)
  for id in ["a", "b"] { send(edit merger, id, 10) }
  merger.tick(clock(0))
  send_too_far(edit merger, "a", at(5000))
  send(edit merger, "b", 12)
  merger.tick(clock(10))
  expect state_of(merger, "a") == :idle
  expect merger.holdup() == "b" and merger.watermark == at(10)
  send_too_far(edit merger, "a", at(5000))
  expect state_of(merger, "a") == :idle
}

test "an item that's too far ahead teaches no lag" {
  var merger = merger_of(["b"], options)
  merger.join("a", Options { ..options, watermark: :learned(Learning { at_most: 60s }) })
  send(edit merger, "a", 10)
  send_too_far(edit merger, "a", at(5000))
  send(edit merger, "a", 11)
  expect merger.status("a") is some(status) and status.lag == 0s and status.watermark == at(11)
}

test "a declaration confirms a jump, and the front outlasts the feed that set it" {
  var merger = merger_of(["a", "b"], options)
  send(edit merger, "a", 10)
  send_too_far(edit merger, "a", at(5000))
  merger.declare("a", at(4990))
  send(edit merger, "a", 5000)
  merger.leave("a")
  send_too_far(edit merger, "b", at(5061))
  send(edit merger, "b", 5060)
}

test "the first time is believed, failures come first, and by default there's no max_jump" {
  var merger = merger_of(["a", "b"], options)
  merger.declare("b", beginning_of_time)
  send(edit merger, "a", 1_800_000_000)
  expect merger.push("a", last_moment, "") fails :time_out_of_range
  expect merger.push("c", at(99_000_000_000), "") fails :unknown_feed
  merger.join("c")
  send(edit merger, "c", 99_000_000_000)
}

test "a feed that joins again has its new max_jump, and is judged by what came before" {
  var merger = merger_of(["a"])
  send(edit merger, "a", 10)
  tick_at(edit merger, [0, 5])
  merger.leave("a")
  merger.join("a", options)
  send_too_far(edit merger, "a", at(76))
  send(edit merger, "a", 75)
  merger.leave("a")
  merger.join("a")
  send(edit merger, "a", 5000)
}

test "a stale tick doesn't start a standstill" {
  var merger = merger_of(["a"], options)
  merger.tick(clock(100))
  send(edit merger, "a", 10)
  tick_at(edit merger, [0, 200])
  send_too_far(edit merger, "a", at(71))
}
