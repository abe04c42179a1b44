import ./backlog { Item }

fn at(seconds: Int) -> Moment { Moment.from_seconds(seconds) }

// Ticks once a second, with a `max_wait` that's never reached.
fn waits_after_ticks(watermark_at: fn(Int) -> Moment, past_newest_at: fn(Int) -> Moment) -> Size {
  var limiter = Limiter.new(), backlog = Backlog<Int, Int>.new()
  limiter.set(Limits { max_wait: 24h })
  for second in 0..1000 {
    now = MonotonicTime.distant_past() + second * 1s
    past_newest = past_newest_at(second)
    var watermark = watermark_at(second)
    if past_newest > watermark {
      backlog.add(Item { feed: 0, time: past_newest - 1us, value: 0 })
    }

    _ = limiter.tick(edit watermark, edit backlog, past_newest, now)
  }

  limiter.waits.size
}

test "ticks that find no newer item take no memory" {
  expect waits_after_ticks(_ => at(0), _ => at(5)) == 1
  expect waits_after_ticks(_ => at(5), _ => at(5)) == 0
}

test "the waits of items that the feeds have passed are forgotten" {
  expect waits_after_ticks(second => at(second), second => at(second + 3)) == 3
}
