// Each run takes under a second. If its calls looked at every feed, or at every item, it would run
// out of time.

import feedmerge { Learning, Limits, Merger, Options, Policy }
import ./helpers { at, clock, just_past, tick_at }

const feed_count = 50_000
const item_count = 100_000

test "pushes and heartbeats stay cheap while many feeds share the lowest watermark" {
  options = Options { watermark: each(Policy.declared, :fixed_lag(5s)) }
  var merger = Merger<Int, Int>.new()
  for id in 0..feed_count {
    merger.join(id, options)
    merger.declare(id, at(0))
  }

  for id in 0..feed_count { expect merger.push(id, at(1), id) is :accepted }
  expect merger.watermark == at(0) and merger.size() == feed_count
}

type Call = timely_item | late_item | heartbeat

fn Call.make(self, edit merger: Merger<Int, Int>, id: Int) {
  match self {
    :timely_item => expect merger.push(id, at(1), 0) is :accepted
    :late_item => expect merger.push(id, at(-1), 0) is :late(_)
    :heartbeat => merger.declare(id, at(-1))
  }
}

// Feed 0 has brought the combined watermark to 0, and the others have joined behind it.
fn crowd(watermark: Policy) -> Merger<Int, Int> {
  var merger = Merger<Int, Int>.new()
  merger.join(0)
  merger.declare(0, at(0))
  for id in 1..feed_count { merger.join(id, Options { watermark, idle_after: 10s }) }
  merger
}

test "any call is cheap if it leaves its feed behind, even if it wakes the feed" {
  learning = Learning { at_least: 5s, at_most: 1m }
  var merger = crowd(each(Policy.declared, :fixed_lag(5s), :learned(learning)))
  if each(false, true) { tick_at(edit merger, [0, 10]) }

  call = each(Call.all)
  for id in 1..feed_count { call.make(edit merger, id) }
  expect merger.watermark == at(0) and merger.holdup() == 1
}

test "any call is cheap if its feed was already ahead" {
  var merger = crowd(:declared)
  merger.declare(0, at(100))
  call = each(Call.all)
  for _ in 0..feed_count { call.make(edit merger, 0) }
  expect merger.watermark == at(0) and merger.holdup() == 1
}

test "pushes and heartbeats stay cheap while an idle feed keeps the combined watermark back" {
  var merger = crowd(:declared)
  tick_at(edit merger, [0, 10])
  merger.declare(0, at(item_count))
  for seconds in 0..item_count {
    merger.declare(0, at(item_count))
    expect merger.push(0, at(seconds), 0) is :accepted
    expect merger.watermark == just_past(seconds)
  }
}

test "a feed that a limit keeps overtaking stays cheap, while another is further behind" {
  var merger = Merger<Int, Int>.new()
  for id in 0..feed_count { merger.join(id) }
  merger.set_limits(Limits { max_held: 0 })
  for seconds in 0..item_count {
    merger.declare(1, at(seconds))
    expect merger.push(1, at(seconds), 0) is :accepted
  }

  expect merger.forced() == item_count and merger.holdup() == 0
}

test "calls stay cheap while max_wait is overtaking a feed, however many are level or ahead" {
  var merger = crowd(:declared)
  merger.set_limits(Limits { max_wait: 0s })
  expect merger.push(0, at(0), 0) is :accepted
  merger.tick(clock(0))
  watermark = each(merger.watermark, at(1))
  for id in 2..feed_count {
    merger.declare(id, watermark)
    expect merger.push(id, at(1), 0) is :accepted
  }

  expect merger.forced() == 1 and merger.holdup() == 1
}

test "limits stay cheap when nothing is taken, even if they're loosened and tightened" {
  half = item_count / 2
  limits = each(Limits { max_held: half }, Limits { max_wait: half * 1s })
  toggles = each(false, true)
  var merger = Merger<Int, Int>.new()
  merger.join(0)
  for seconds in 0..item_count {
    if toggles {
      merger.set_limits(Limits { max_wait: limits.max_wait.map(_ => 1000h) })
    }

    merger.set_limits(limits)
    expect merger.push(0, at(seconds), 0) is :accepted
    merger.tick(clock(seconds))
  }

  expect merger.forced() == half and merger.size() == item_count
}

test "removing max_wait and setting it again stays cheap while many items are held" {
  var merger = Merger<Int, Int>.new()
  merger.join(0)
  for seconds in 0..item_count {
    for limits in [Limits {}, Limits { max_wait: 1s }] { merger.set_limits(limits) }
    expect merger.push(0, at(seconds), 0) is :accepted
    merger.tick(clock(seconds))
  }

  expect merger.forced() == 0
}

test "pause_above stays cheap while many items are held, and then untaken" {
  half = item_count / 2
  var merger = Merger<Int, Int>.new()
  for id in 0..feed_count { merger.join(id) }
  merger.join(-1, Options { watermark: :fixed_lag(0s), pause_above: half })
  for seconds in reverse 0..item_count {
    expect merger.push(-1, at(seconds), 0) is :accepted
    expect merger.is_paused(-1) == (merger.size() > half)
  }

  for held in reverse 0..item_count {
    merger.set_limits(Limits { max_held: held })
    expect (merger.status(-1)?.state == :paused) == (held > half)
  }

  expect merger.size() == item_count
}
