// Compares a Merger with a slow model, which remembers everything and counts time in microseconds.

import feedmerge { Item, Learning, Merger, Options, Policy, State }
import random

// Small ranges make ties, and hits on a limit, common.
type Id = Int where 0 <= it <= 2
type Few = Int where 0 <= it <= 4
type Time = Int where 0 <= it <= 1_000_000
type Kind = declared | fixed(Few) | learned(Few, Few, Few)
data Setup { kind: Kind, idle_after: Few?, max_lead: Few? }
type Step = join(Id, Setup) | leave(Id) | push(Id, Time) | declare(Id, Time) | tick(Few) | next

// A watermark before the first is known.
const unknown = -(1 << 59)

data ModelFeed {
  id: Int,
  setup: Setup,
  times: List<Int> = [],
  promises: List<Int> = [unknown],
  // The ticks since it was last heard, apart from those at which it was paused.
  silent_ticks: List<Int> = [],
}

fn ModelFeed.watermark(self) -> Int { @promises.max() else unknown }

fn ModelFeed.lag(self) -> Int? {
  match @setup.kind {
    :declared => none
    :fixed(lag) => lag
    :learned(least, extra, size) => {
      window = size + 1
      var worst = 0
      for i, time in @times {
        if i / window >= (@times.size - 1) / window - 1 {
          for earlier in @times[..i] { worst = max(worst, earlier - time) }
        }
      }

      max(least, min(worst, least + extra))
    }
  }
}

fn ModelFeed.is_idle(self) -> Bool {
  limit = @setup.idle_after else return false
  ticks = @silent_ticks
  ticks.size >= 2 and ticks[ticks.size - 1] - ticks[0] >= limit
}

fn ModelFeed.state(self, combined: Int) -> State {
  if @is_idle() { return :idle }
  if @setup.max_lead is some(lead) and @watermark() > combined + lead { :paused } else { :running }
}

data Model { feeds: List<ModelFeed> = [], held: List<Item<Int, Int>> = [], combined: Int = unknown }

fn Model.slowest(self) -> (Int, Int)? {
  @feeds.filter(feed => not feed.is_idle()).map(feed => (feed.watermark(), feed.id)).min()
}

fn Model.settle(edit self) {
  if @slowest() is some((watermark, _)) {
    @combined = max(@combined, watermark)
  } else {
    for item in @held { @combined = max(@combined, item.time.micros() + 1) }
  }
}

fn moment(micros: Int) -> Moment { Moment.epoch() + micros * 1us }

fn options_of(setup: Setup) -> Options {
  watermark: Policy = match setup.kind {
    :declared => :declared
    :fixed(lag) => :fixed_lag(lag * 1us)
    :learned(least, extra, size) =>
      :learned(Learning { at_least: least * 1us, at_most: (least + extra) * 1us, window: size + 1 })
  }

  var options = Options { watermark }
  if setup.idle_after is some(micros) { options.idle_after = micros * 1us }
  if setup.max_lead is some(micros) { options.max_lead = micros * 1us }
  options
}

data Both { merger: Merger<Int, Int>, model: Model = Model {}, now: Int = 0, pushes: Int = 0 }

fn Both.join(edit self, id: Int, setup: Setup) {
  if @model.feeds.any(feed => feed.id == id) {
    expect @merger.join(id, options_of(setup)) fails :already_joined
  } else {
    @merger.join(id, options_of(setup))
    @model.feeds.push(ModelFeed { id, setup })
  }
}

fn Both.leave(edit self, id: Int) {
  if @model.feeds.find_where(feed => feed.id == id) is some(index) {
    @merger.leave(id)
    _ = @model.feeds.remove(index)
  } else {
    expect @merger.leave(id) fails :unknown_feed
  }
}

fn Both.push(edit self, id: Int, time: Int) {
  @pushes += 1
  item = Item<Int, Int> { feed: id, time: moment(time), value: @pushes }
  edit feed = @model.feeds.first_where(each => each.id == id) else {
    expect @merger.push(id, item.time, item.value) fails :unknown_feed
    return
  }

  feed.silent_ticks.clear()
  feed.times.push(time)
  if feed.lag() is some(lag) { feed.promises.push((feed.times.max() else time) - lag) }
  if time < @model.combined {
    expect @merger.push(id, item.time, item.value) == :late(item)
  } else {
    expect @merger.push(id, item.time, item.value) == :accepted
    @model.held.push(item)
  }
}

fn Both.declare(edit self, id: Int, time: Int) {
  edit feed = @model.feeds.first_where(each => each.id == id) else {
    expect @merger.declare(id, moment(time)) fails :unknown_feed
    return
  }

  @merger.declare(id, moment(time))
  feed.silent_ticks.clear()
  feed.promises.push(time)
}

fn Both.tick(edit self, elapsed: Int) {
  @now += elapsed
  @merger.tick(MonotonicTime.distant_past() + @now * 1us)
  for edit feed in @model.feeds {
    if feed.state(@model.combined) is not :paused { feed.silent_ticks.push(@now) }
  }
}

fn Both.next(edit self) {
  @model.held.sort_by(item => (item.time, item.feed))
  if @model.held.first() is some(first) and first.time.micros() < @model.combined {
    expect @merger.next() == @model.held.remove(0)
  } else {
    expect @merger.next() is none
  }
}

fn Both.run(edit self, step: Step) {
  match step {
    :join(id, setup) => @join(id, setup)
    :leave(id) => @leave(id)
    :push(id, time) => @push(id, time)
    :declare(id, time) => @declare(id, time)
    :tick(elapsed) => @tick(elapsed)
    :next => @next()
  }

  @model.settle()
  expect @merger.watermark.micros() == @model.combined
  expect @merger.size() == @model.held.size
  expect @merger.holdup() == @model.slowest().map(((_, id)) => id)
  expect @merger.feed_ids() == @model.feeds.map(feed => feed.id).sorted()
  for feed in @model.feeds {
    status = @merger.status(feed.id) else panic("the feed has joined")
    expect status.state == feed.state(@model.combined)
    expect status.watermark.micros() == feed.watermark()
    expect status.lag.map(lag => lag.micros()) == feed.lag()
    expect @merger.is_paused(feed.id) == (status.state is :paused)
  }
}

test "any steps give what the model does" (steps: List<Step>) {
  var both = Both { merger: Merger.new() }
  for step in steps { both.run(step) }
}

// Generated lists are short, and their times are scattered. Here they creep forward as a live
// feed's do, for long enough that lags are forgotten, and feeds pause, fall idle and come back.
test "long runs give what the model does" (seed: u64, setups: (Setup, Setup, Setup)) {
  var both = Both { merger: Merger.new() }, rng = random.new(seed)
  for round in 0..300 {
    id = rng.below(3)
    time = round / 3 + rng.below(8)
    both.run(match rng.below(40) {
      0 => :leave(id)
      1..=4 => :join(id, [setups.0, setups.1, setups.2][rng.below(3)])
      5..=9 => :declare(id, time)
      10..=16 => :tick(rng.below(3))
      17..=26 => :next
      else => :push(id, time)
    })
  }
}
