// Lags, leads, jumps and timeouts at the ends of the range of times, where sums are clamped.

import feedmerge { Learning, Options, beginning_of_time }
import ./helpers { drain, last_moment, longest, merger_of }

const first = beginning_of_time
const last = last_moment

test "a lag that reaches back before the first Moment promises nothing" {
  var merger = merger_of(["a"], Options { watermark: :fixed_lag(5s) })
  for time in [first + 1us, first + 5s, first] {
    expect merger.push("a", time, "") is :accepted and merger.watermark == first
  }

  expect merger.push("a", first + 6s, "") is :accepted and merger.watermark == first + 1s
}

test "a lag can be nearly as long as all of time" {
  (lag, watermark) = each((longest, first), (longest - 1us, first), (longest - 2us, first + 1us))
  var merger = merger_of(["a"], Options { watermark: :fixed_lag(lag) })
  expect merger.push("a", last - 1us, "") is :accepted
  expect merger.watermark == watermark and merger.status("a")?.lag == lag
}

test "the greatest disorder is learned exactly" {
  var merger = merger_of(["a"], Options { watermark: :learned(Learning { at_most: longest }) })
  expect merger.push("a", last - 1us, "") is :accepted
  expect merger.push("a", first, "") is :late(_)
  expect merger.status("a")?.lag == longest - 1us and merger.watermark == last - 1us
}

test "only the longest lead lets a feed run from the first Moment to the last" {
  (lead, is_paused) = each((longest, false), (longest - 1us, true), (0s, true))
  var merger = merger_of(["a", "b"], Options { max_lead: lead })
  merger.declare("a", last)
  expect merger.is_paused("a") == is_paused and not merger.is_paused("b")
}

test "a lead that reaches past the last Moment pauses nobody" {
  var merger = merger_of(["a", "b"], Options { max_lead: 5s })
  merger.declare("a", last)
  merger.declare("b", last - 5s - 1us)
  expect merger.is_paused("a")
  merger.declare("b", last - 1s)
  expect not merger.is_paused("a")
}

test "the longest timeout takes the clock's whole range" {
  var merger = merger_of(["a"], Options { idle_after: longest })
  merger.tick(MonotonicTime.distant_past())
  merger.tick(MonotonicTime.distant_future() - 1us)
  expect merger.holdup() == "a"
  merger.tick(MonotonicTime.distant_future())
  expect merger.holdup() is none
}

test "a watermark at the last Moment releases everything, and the rest is late" {
  var merger = merger_of(["a"])
  expect merger.push("a", last - 1us, "latest") is :accepted
  merger.declare("a", last)
  expect drain(edit merger) == "latest"
  expect merger.push("a", last - 1us, "") is :late(_)
}

test "a jump can be nearly as long as all of time" {
  (jump, is_allowed) = each((longest - 2us, true), (longest - 3us, false))
  var merger = merger_of(["a"], Options { max_jump: jump })
  expect merger.push("a", first + 1us, "") is :accepted
  expect (merger.push("a", last - 1us, "") is :accepted) == is_allowed
}

test "the longest jump and the longest standstill don't overflow" {
  var merger = merger_of(["a"], Options { max_jump: longest })
  merger.declare("a", first + 1us)
  merger.tick(MonotonicTime.distant_past())
  merger.tick(MonotonicTime.distant_future())
  expect merger.push("a", last - 1us, "") is :accepted
}

test "an item at the first Moment leaves the front where it began" {
  var merger = merger_of(["a"], Options { max_jump: 0s })
  for time in [first, last - 1us] { expect merger.push("a", time, "") is :accepted }
}
