// Calls that are refused, and options or limits that can't be built.

import feedmerge { Learning, Limits, Options, Refusal }
import sim
import tasks
import ./helpers { at, clock, last_moment, merger_of, state_of }

expect "{Refusal.unknown_feed}" == "that feed hasn't joined the merge"
expect "{Refusal.already_joined}" == "that feed has already joined the merge"
expect "{Refusal.time_out_of_range}" == "an item's time has to be before the latest Moment"

test "a feed has to join, and only once" {
  var merger = merger_of(["a"])
  expect merger.join("a") fails :already_joined
  expect merger.push("b", at(1), "") fails :unknown_feed
  expect merger.declare("b", at(1)) fails :unknown_feed
}

test "a call that's refused isn't a sign of life" {
  var merger = merger_of(["a"], Options { idle_after: 10s })
  merger.tick(clock(0))
  expect merger.push("a", last_moment, "") fails :time_out_of_range
  expect merger.join("a") fails :already_joined
  merger.tick(clock(10))
  expect state_of(merger, "a") == :idle
}

// Each setting, and the least that it may be. Durations are in microseconds.
table Setting | least: Int {
  idle_after  | 0
  max_lead    | 0
  max_jump    | 0
  pause_above | 0
  max_wait    | 0
  max_held    | 0
  fixed_lag   | 0
  at_least    | 0
  at_most     | 0
  window      | 1
}

fn Setting.build(self, n: Int) {
  match self {
    :idle_after => _ = Options { idle_after: n * 1us }
    :max_lead => _ = Options { max_lead: n * 1us }
    :max_jump => _ = Options { max_jump: n * 1us }
    :pause_above => _ = Options { pause_above: n }
    :max_wait => _ = Limits { max_wait: n * 1us }
    :max_held => _ = Limits { max_held: n }
    :fixed_lag => _ = Options { watermark: :fixed_lag(n * 1us) }
    :at_least => _ = Learning { at_least: n * 1us, at_most: 1s }
    :at_most => _ = Learning { at_most: n * 1us }
    :window => _ = Learning { at_most: 1s, window: n }
  }
}

test "a setting can be as low as its least, and panics below that" {
  sim.allow_panics(1)
  setting = each(Setting.all)
  expect tasks.isolated(() => setting.build(setting.least)) succeeds
  expect tasks.isolated(() => setting.build(setting.least - 1)) fails tasks.StopReport { .. }
}

test "a count can be as high as any Int" {
  setting = each(Setting.pause_above, :max_held)
  expect tasks.isolated(() => setting.build(Int.max_value())) succeeds
}

fn learning_up_to(at_most: Duration) -> Learning { Learning { at_least: 5s, at_most } }

test "at_least can equal at_most, and panics above it" {
  sim.allow_panics(1)
  expect tasks.isolated(() => learning_up_to(5s)) succeeds
  expect tasks.isolated(() => learning_up_to(5s - 1us)) fails tasks.StopReport { .. }
}
