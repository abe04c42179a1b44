// Each run takes under a second. If its calls looked at every feed, it would run out of time.

import feedmerge { Learning, Merger, Options, Policy }
import ./helpers { at, clock }

const feed_count = 50_000

test "pushes and heartbeats stay cheap while many feeds share the lowest watermark" {
  options = Options { watermark: each(Policy.declared, :fixed_lag(5s)) }
  var merger = Merger<Int, Int>.new()
  for id in 0..feed_count {
    merger.join(id, options)
    merger.declare(id, at(0))
  }

  for id in 0..feed_count { expect merger.push(id, at(1), id) is :accepted }
  expect merger.watermark == at(0) and merger.size() == feed_count
}

type Call = timely_item | late_item | heartbeat

fn Call.make(self, edit merger: Merger<Int, Int>, id: Int) {
  match self {
    :timely_item => expect merger.push(id, at(1), 0) is :accepted
    :late_item => expect merger.push(id, at(-1), 0) is :late(_)
    :heartbeat => merger.declare(id, at(-1))
  }
}

// Feed 0 has brought the combined watermark to 0, and the others have joined behind it.
fn crowd(watermark: Policy) -> Merger<Int, Int> {
  var merger = Merger<Int, Int>.new()
  merger.join(0)
  merger.declare(0, at(0))
  for id in 1..feed_count { merger.join(id, Options { watermark, idle_after: 10s }) }
  merger
}

test "any call is cheap if it leaves its feed behind, even if it wakes the feed" {
  learning = Learning { at_least: 5s, at_most: 1m }
  var merger = crowd(each(Policy.declared, :fixed_lag(5s), :learned(learning)))
  if each(false, true) {
    for seconds in [0, 10] { merger.tick(clock(seconds)) }
  }

  call = each(Call.all)
  for id in 1..feed_count { call.make(edit merger, id) }
  expect merger.watermark == at(0) and merger.holdup() == 1
}

test "any call is cheap if its feed was already ahead" {
  var merger = crowd(:declared)
  merger.declare(0, at(100))
  call = each(Call.all)
  for _ in 0..feed_count { call.make(edit merger, 0) }
  expect merger.watermark == at(0) and merger.holdup() == 1
}
