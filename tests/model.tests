// Compares a Merger with a slow model, which remembers everything and counts time in microseconds.

import feedmerge { Item, Learning, Limits, Merger, Options, Policy, State }
import random

// The ends of the range of Moments, and the longest Duration. The model's own sums aren't clamped.
const earliest = -(1 << 59)
const latest = 1 << 59
const longest = 1 << 60

// A step names a feed by its place in a list of ids. With only three, they often name the same one.
type Place = Int where 0 <= it <= 2
type Time = Int where earliest <= it <= latest
type Span = Int where 0 <= it <= longest
type Window = Int where it >= 1
type Kind = declared | fixed(Span) | learned(Span, Span, Window)
type Count = Int where it >= 0
data Setup { kind: Kind, idle_after: Span?, max_lead: Span?, max_jump: Span?, pause_above: Count? }
data Bounds { max_wait: Span? = none, max_held: Count? = none }

// A tick moves the clock by some amount, which may be negative.
type Step =
  | join(Place, Setup)
  | leave(Place)
  | push(Place, Time)
  | declare(Place, Time)
  | tick(Int)
  | set_limits(Bounds)
  | next

data ModelFeed<Id: Key + Ordered + Copy + Owned> {
  id: Id,
  setup: Setup,
  times: List<Int> = [],
  // The times of just those items that were accepted.
  accepted: List<Int> = [],
  promises: List<Int> = [earliest],
  // The ticks since it was last heard or paused.
  silent_ticks: List<Int> = [],
}

fn ModelFeed.watermark(self) -> Int { @promises.max() else earliest }

fn ModelFeed.lag(self) -> Int? {
  match @setup.kind {
    :declared => none
    :fixed(lag) => lag
    :learned(least, extra, window) => {
      var worst = 0
      for i, time in @times {
        if i / window >= (@times.size - 1) / window - 1 {
          for earlier in @times[..i] { worst = max(worst, earlier - time) }
        }
      }

      max(least, min(worst, least + extra))
    }
  }
}

fn ModelFeed.is_idle(self) -> Bool {
  timeout = @setup.idle_after else return false
  ticks = @silent_ticks
  ticks.size >= 2 and ticks[ticks.size - 1] - ticks[0] >= timeout
}

fn ModelFeed.state(self, combined: Int, may_pause: Bool) -> State {
  if @is_idle() { return :idle }
  if not may_pause { return :running }
  if @setup.max_lead is some(lead) and @watermark() > combined + lead { return :paused }
  is_waited_for = @watermark() <= combined
  held = @accepted.count(time => time >= combined)
  if @setup.pause_above is some(most) and held > most and not is_waited_for { return :paused }
  :running
}

data Model<Id: Key + Ordered + Copy + Owned> {
  feeds: List<ModelFeed<Id>> = [],
  untaken: List<Item<Id, Int>> = [],
  combined: Int = earliest,
  ticks: List<Int> = [],
  // Each time that was accepted or declared, and how many ticks came before it.
  believed: List<(Int, Size)> = [],
  bounds: Bounds = Bounds {},
  // When each item's wait started, by the item's value.
  wait_starts: Map<Int, Int> = Map(),
  forced: Int = 0,
  // Whether `max_wait` has released an item, with a feed behind after every step since.
  is_overtaking: Bool = false,
}

fn Model.is_too_far(self, id: Id, time: Int) -> Bool {
  sender = @feeds.first_where(feed => feed.id == id) else return false
  jump = sender.setup.max_jump else return false
  front = @believed.map(((sent, _)) => sent).max() else earliest
  if front == earliest { return false }
  (_, moved) = @believed.first_where(((sent, _)) => sent == front) else panic("it was sent")
  since = @ticks[moved..]
  standstill = if since.is_empty() { 0 } else { since[since.size - 1] - since[0] }
  time > front + jump + standstill
}

fn Model.slowest(self) -> (Int, Id)? {
  @feeds.filter(feed => not feed.is_idle()).map(feed => (feed.watermark(), feed.id)).min()
}

fn Model.may_pause(self) -> Bool {
  not @is_overtaking and not @feeds.all(feed => feed.is_idle() or feed.watermark() > @combined)
}

fn Model.settle(edit self) {
  slowest = @slowest().map(((watermark, _)) => watermark) else latest
  if @feeds.is_empty() or @feeds.any(feed => feed.is_idle()) {
    for item in @untaken {
      @combined = max(@combined, min(slowest, item.time.micros() + 1))
    }
  } else {
    @combined = max(@combined, slowest)
  }
}

fn Model.held_times(self) -> List<Int> {
  @untaken.map(item => item.time.micros()).filter(time => time >= @combined)
}

fn Model.enforce_limits(edit self) {
  held_before = @held_times().size
  for item in @untaken {
    start = @wait_starts.get(item.value) else continue
    if @bounds.max_wait is some(most) and @ticks[@ticks.size - 1] - start >= most {
      @combined = max(@combined, item.time.micros() + 1)
    }
  }

  if @held_times().size < held_before { @is_overtaking = true }
  while @bounds.max_held is some(most) and @held_times().size > most {
    @combined = (@held_times().min() else panic("an item is held")) + 1
  }

  @forced += held_before - @held_times().size
  is_any_behind = @slowest() is some((watermark, _)) and watermark < @combined
  if not is_any_behind or @bounds.max_wait is none { @is_overtaking = false }
}

fn moment(micros: Int) -> Moment { Moment.epoch() + micros * 1us }

fn options_of(setup: Setup) -> Options {
  watermark: Policy = match setup.kind {
    :declared => :declared
    :fixed(lag) => :fixed_lag(lag * 1us)
    :learned(least, extra, window) =>
      :learned(Learning { at_least: least * 1us, at_most: (least + extra) * 1us, window })
  }

  var options = Options { watermark, pause_above: setup.pause_above }
  if setup.idle_after is some(micros) { options.idle_after = micros * 1us }
  if setup.max_lead is some(micros) { options.max_lead = micros * 1us }
  if setup.max_jump is some(micros) { options.max_jump = micros * 1us }
  options
}

data Both<Id: Key + Ordered + Copy + Owned> {
  ids: List<Id>,
  merger: Merger<Id, Int>,
  model: Model<Id> = Model {},
  now: Int = 0,
  pushes: Int = 0,
  // Whether the feeds of a random run may have a `max_jump`.
  checks_jumps: Bool = false,
  // Whether a random run sets limits on the whole merge, between its other steps.
  sets_limits: Bool = false,
  // Whether the feeds of a random run may have a `pause_above`.
  counts_items: Bool = false,
}

fn Both.join(edit self, id: Id, setup: Setup) {
  if @model.feeds.any(feed => feed.id == id) {
    expect @merger.join(id, options_of(setup)) fails :already_joined
  } else {
    @merger.join(id, options_of(setup))
    @model.feeds.push(ModelFeed { id, setup })
  }
}

fn Both.leave(edit self, id: Id) {
  if @model.feeds.find_where(feed => feed.id == id) is some(index) {
    @merger.leave(id)
    _ = @model.feeds.remove(index)
  } else {
    expect @merger.leave(id) fails :unknown_feed
  }
}

fn Both.push(edit self, id: Id, time: Int) {
  @pushes += 1
  item = Item<Id, Int> { feed: id, time: moment(time), value: @pushes }
  is_too_far = @model.is_too_far(id, time)
  edit feed = @model.feeds.first_where(each => each.id == id) else {
    expect @merger.push(id, item.time, item.value) fails :unknown_feed
    return
  }

  if time == latest {
    expect @merger.push(id, item.time, item.value) fails :time_out_of_range
    return
  }

  if is_too_far {
    expect @merger.push(id, item.time, item.value) == :too_far(item)
    return
  }

  feed.silent_ticks.clear()
  feed.times.push(time)
  if feed.lag() is some(lag) { feed.promises.push((feed.times.max() else time) - lag) }
  if time < @model.combined {
    expect @merger.push(id, item.time, item.value) == :late(item)
  } else {
    expect @merger.push(id, item.time, item.value) == :accepted
    feed.accepted.push(time)
    @model.untaken.push(item)
    @model.believed.push((time, @model.ticks.size))
  }
}

fn Both.declare(edit self, id: Id, time: Int) {
  edit feed = @model.feeds.first_where(each => each.id == id) else {
    expect @merger.declare(id, moment(time)) fails :unknown_feed
    return
  }

  @merger.declare(id, moment(time))
  feed.silent_ticks.clear()
  feed.promises.push(time)
  @model.believed.push((time, @model.ticks.size))
}

fn Both.tick(edit self, elapsed: Int) {
  @now = @now.saturating_add(elapsed).clamp(0, longest)
  @merger.tick(MonotonicTime.distant_past() + @now * 1us)
  if @model.ticks.any(earlier => earlier > @now) { return }
  @model.ticks.push(@now)
  may_pause = @model.may_pause()
  for edit feed in @model.feeds {
    if feed.state(@model.combined, may_pause) is not :paused { feed.silent_ticks.push(@now) }
  }

  if @model.bounds.max_wait is none { return }
  for item in @model.untaken {
    if not @model.wait_starts.has(item.value) { @model.wait_starts[item.value] = @now }
  }
}

fn Both.set_limits(edit self, bounds: Bounds) {
  var limits = Limits { max_held: bounds.max_held }
  if bounds.max_wait is some(micros) { limits.max_wait = micros * 1us }
  @merger.set_limits(limits)
  @model.bounds = bounds
  if bounds.max_wait is none { @model.wait_starts.clear() }
}

fn Both.next(edit self) {
  @model.untaken.sort_by(item => (item.time, item.feed))
  if @model.untaken.first() is some(first) and first.time.micros() < @model.combined {
    expect @merger.next() == @model.untaken.remove(0)
  } else {
    expect @merger.next() is none
  }
}

fn Both.run(edit self, step: Step) {
  match step {
    :join(place, setup) => @join(@ids[place], setup)
    :leave(place) => @leave(@ids[place])
    :push(place, time) => @push(@ids[place], time)
    :declare(place, time) => @declare(@ids[place], time)
    :tick(elapsed) => @tick(elapsed)
    :set_limits(bounds) => @set_limits(bounds)
    :next => @next()
  }

  @model.settle()
  @model.enforce_limits()
  expect @merger.forced() == @model.forced
  expect @merger.watermark.micros() == @model.combined
  expect @merger.size() == @model.untaken.size
  expect @merger.holdup() == @model.slowest().map(((_, id)) => id)
  expect @merger.feed_ids() == @model.feeds.map(feed => feed.id).sorted()
  may_pause = @model.may_pause()
  for edit feed in @model.feeds {
    status = @merger.status(feed.id) else panic("the feed has joined")
    expect status.state == feed.state(@model.combined, may_pause)
    expect status.watermark.micros() == feed.watermark()
    expect status.lag.map(lag => lag.micros()) == feed.lag()
    expect @merger.is_paused(feed.id) == (status.state is :paused)
    if feed.state(@model.combined, may_pause) is :paused { feed.silent_ticks.clear() }
  }
}

test "any steps give what the model does" (steps: List<Step>) {
  var both = Both<Int> { ids: [0, 1, 2], merger: Merger.new() }
  for step in steps { both.run(step) }
}

// Returns one of the landmarks, or a number that's close to it and in range.
fn near(edit rng: random.Rng, landmarks: [Int], low: Int, high: Int) -> Int {
  (landmarks[rng.below(landmarks.size)] + rng.below(5) - 2).clamp(low, high)
}

fn Both.random_setup(self, edit rng: random.Rng, spans: [Int]) -> Setup {
  [lag, extra, timeout, lead, jump] =
    List.filled_by(5, _ => near(edit rng, spans, 0, longest)) else never
  window = if rng.below(10) == 0 { Int.max_value() } else { 1 + rng.below(5) }
  Setup {
    kind: [Kind.declared, :fixed(lag), :learned(lag, extra, window)][rng.below(3)],
    idle_after: if rng.below(4) == 0 { none } else { timeout },
    max_lead: if rng.below(4) == 0 { none } else { lead },
    max_jump: if not @checks_jumps or rng.below(4) == 0 { none } else { jump },
    pause_above: if not @counts_items or rng.below(4) == 0 { none } else { rng.below(5) },
  }
}

fn random_bounds(edit rng: random.Rng, spans: [Int]) -> Bounds {
  Bounds {
    max_wait: if rng.below(3) == 0 { none } else { near(edit rng, spans, 0, longest) },
    max_held: if rng.below(2) == 0 { none } else { rng.below(6) },
  }
}

// Takes one step. A feed that joins gets durations that are close to the `spans`.
fn Both.run_random(edit self, edit rng: random.Rng, time: Int, elapsed: Int, spans: [Int]) {
  if @sets_limits and rng.below(15) == 0 { @run(:set_limits(random_bounds(edit rng, spans))) }
  place = rng.below(3)
  @run(match rng.below(40) {
    0 => :leave(place)
    1..=4 => :join(place, @random_setup(edit rng, spans))
    5..=9 => :declare(place, time)
    10..=16 => :tick(elapsed)
    17..=26 => :next
    else => :push(place, time)
  })
}

// Generated lists are short, and their times are scattered. Here they creep forward as a live
// feed's do, for long enough that lags are forgotten, and feeds pause, fall idle and come back.
// Small numbers make ties, and hits on a limit, common.
fn long_run<Id: Key + Ordered + Copy + Owned>(ids: [Id], start: Int, seed: u64) {
  var both = Both<Id> { ids: copy ids, merger: Merger.new(), checks_jumps: each(false, true) }
  both.sets_limits = each(false, true)
  both.counts_items = each(false, true)
  var rng = random.new(seed)
  for round in 0..300 {
    time = min(start + round / 3 + rng.below(8), latest)
    elapsed = if rng.below(8) == 0 { -rng.below(5) } else { rng.below(3) }
    both.run_random(edit rng, time, elapsed, [2])
  }
}

test "long runs give what the model does" (seed: u64) {
  long_run([0, 1, 2], each(earliest, -50, latest - 100), seed)
}

test "long runs with any Int ids give what the model does" (seed: u64, ids: [Int; 3]) {
  long_run(ids, 0, seed)
}

test "long runs with any Text ids give what the model does" (seed: u64, ids: [Text; 3]) {
  long_run(ids, 0, seed)
}

test "long runs with compound ids give what the model does" (seed: u64) {
  ids: List<(Text, Int)> = [("é", 0), ("", 7), ("é", -1)]
  long_run(ids, 0, seed)
}

// Times move from the start of their range to its middle and then to its end, with stragglers from
// before. Spans are about as long as those jumps, so they're often hit exactly, or missed by one.
test "runs across the whole range of times give what the model does" (seed: u64) {
  spans = [0, longest / 2, longest]
  var both = Both<Int> { ids: [0, 1, 2], merger: Merger.new(), checks_jumps: each(false, true) }
  both.sets_limits = each(false, true)
  both.counts_items = each(false, true)
  var rng = random.new(seed)
  for place in 0..3 { both.run(:join(place, both.random_setup(edit rng, spans))) }
  for round in 0..90 {
    time = near(edit rng, [earliest, 0, latest][..=round / 30], earliest, latest)
    elapsed = near(edit rng, if rng.below(8) == 0 { spans } else { [0] }, -1, longest)
    both.run_random(edit rng, time, elapsed, spans)
  }
}
