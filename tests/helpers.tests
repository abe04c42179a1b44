// What the tests in this folder share. AGENTS.md says where a new test goes.

import feedmerge { Count, Item, Limits, Merger, Options, State, beginning_of_time }

pub const longest = Duration.from_seconds(Int.max_value())
pub const last_moment = beginning_of_time + longest

pub fn at(seconds: Int) -> Moment { Moment.from_seconds(seconds) }

pub fn just_past(seconds: Int) -> Moment { at(seconds) + 1us }

pub fn clock(seconds: Int) -> MonotonicTime { MonotonicTime.distant_past() + seconds * 1s }

// The options of a feed with no lag, that's paused above this count.
pub fn pausing_above(count: Count) -> Options {
  Options { watermark: :fixed_lag(0s), pause_above: count }
}

pub fn merger_of(ids: [Str], options: Options = Options {}) -> Merger<Text, Text> {
  var merger = Merger<Text, Text>.new()
  for id in ids { merger.join(id, options) }
  merger
}

// Returns a merge of a and b. With the default options, b holds everything up.
pub fn held_up(
  a: Options,
  limits: Limits = Limits {},
  b: Options = Options {},
) -> Merger<Text, Text> {
  var merger = merger_of(["a"], a)
  merger.join("b", b)
  merger.set_limits(limits)
  merger
}

// Pushes an item that must be accepted. Its value is its feed and its time, as in "a5".
pub fn send(edit merger: Merger<Text, Text>, id: Str, seconds: Int) {
  expect merger.push(id, at(seconds), "{id}{seconds}") is :accepted
}

pub fn send_all(edit merger: Merger<Text, Text>, id: Str, times: [Int]) {
  for seconds in times { send(edit merger, id, seconds) }
}

// Pushes an item that must be handed back whole, as too far ahead, and returns it.
pub fn send_too_far(
  edit merger: Merger<Text, Text>,
  id: Str,
  time: Moment,
) -> ignorable Item<Text, Text> {
  item = Item<Text, Text> { feed: id, time, value: "too far" }
  expect merger.push(id, time, item.value) == :too_far(item)
  item
}

pub fn tick_at<Id: Key + Ordered + Copy + Owned, T: Owned>(
  edit merger: Merger<Id, T>,
  readings: [Int],
) {
  for seconds in readings { merger.tick(clock(seconds)) }
}

// Takes all the released items, and returns their values.
pub fn drain(edit merger: Merger<Text, Text>) -> Text {
  var values = List<Text>()
  while merger.next() is some(item) { values.push(item.value) }
  values.join(" ")
}

// Also checks that `is_paused` agrees with `status`.
pub fn state_of(merger: Merger<Text, Text>, id: Str) -> State? {
  state = merger.status(id)?.state
  expect merger.is_paused(id) == (state == :paused)
  state
}

pub const monday = 200_000

// a has just been set aside, and b has declared that it's closed until Monday.
pub fn closed_until_monday() -> Merger<Text, Text> {
  var merger = Merger<Text, Text>.new()
  merger.join("a", Options { watermark: :fixed_lag(0s), idle_after: 30s })
  merger.join("b", Options { idle_after: 30s, max_lead: 300s })
  send(edit merger, "a", 10)
  merger.declare("b", at(monday))
  tick_at(edit merger, [0, 30])
  merger
}
