// Times ten million items through a merge, with few feeds and with many.

import feedmerge { Count, Learning, Limits, Merger, Options }
import random

const item_count = 10_000_000

// Prints how long each item has taken since `start`.
fn report(name: Str, start: MonotonicTime, details: Str) {
  nanoseconds = (Clock.monotonic() - start).micros() * 1000 / item_count
  Console.print("{name}: {nanoseconds} ns an item, {details}")
}

// An item is sent each microsecond, and is up to `disorder` microseconds old. With no disorder the
// feeds take turns, which is the slowest case, since each push comes from the feed that's furthest
// behind.
fn measure(feed_count: Int, disorder: Int, pause_above: Count? = none) {
  var merger = Merger<Int, Int>.new(), rng = random.new(1), released = 0, late = 0, most_held = 0
  for id in 0..feed_count {
    merger.join(id, Options { watermark: :learned(Learning { at_most: 10s }), pause_above })
  }

  start = Clock.monotonic()
  for n in 0..item_count {
    id = if disorder == 0 { n % feed_count } else { rng.below(feed_count) }
    time = Moment.epoch() + (n - rng.below(disorder + 1)) * 1us
    if merger.push(id, time, n) is :late(_) { late += 1 }
    most_held = max(most_held, merger.size())
    while merger.next() is not none { released += 1 }
  }

  for id in 0..feed_count { merger.leave(id) }
  while merger.next() is not none { released += 1 }
  if released + late != item_count { panic("every item is released or late") }

  option = if pause_above is some(count) { ", pause_above {count}" } else { "" }
  name = "{feed_count} feeds{option}, disorder {disorder} us"
  report(name, start, "{late} late, at most {most_held} held")
}

// One feed never sends, so the limits release everything, and nothing is taken.
fn measure_held_up(name: Str, feed_count: Int, limits: Limits) {
  var merger = Merger<Int, Int>.new(), rng = random.new(1)
  for id in 0..=feed_count { merger.join(id, Options { watermark: :fixed_lag(10us) }) }
  merger.set_limits(limits)

  start = Clock.monotonic()
  for n in 0..item_count {
    time = Moment.epoch() + (n - rng.below(10)) * 1us
    if merger.push(rng.below(feed_count), time, n) is not :accepted { panic("no item is late") }
    if n % 1000 == 0 { merger.tick(start + n * 1us) }
  }

  report("{feed_count} feeds, {name}", start, "{merger.forced()} forced")
}

fn main() {
  for feed_count in [8, 1000] {
    for disorder in [0, 1000, 1_000_000] { measure(feed_count, disorder) }
    measure(feed_count, 1000, pause_above: 100)
    measure(feed_count, 1_000_000, pause_above: 100_000)
    measure_held_up("max_held 1000", feed_count, Limits { max_held: 1000 })
    measure_held_up("max_wait 1ms", feed_count, Limits { max_wait: 1ms })
  }
}
