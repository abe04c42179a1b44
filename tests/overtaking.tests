// Pauses, while `max_wait` is taking the merge past a feed that's stuck.

import feedmerge { Limits, Merger, Options }
import ./helpers { at, clock, merger_of, send }

const counted = Options { watermark: :fixed_lag(0s), pause_above: 1 }
const leashed = Options { watermark: :fixed_lag(0s), max_lead: 5s }

// b is active, but silent.
fn stuck(a: Options, b: Options = Options {}) -> Merger<Text, Text> {
  var merger = merger_of(["b"], b)
  merger.join("a", a)
  merger.set_limits(Limits { max_wait: 10s })
  merger
}

test "a reader that obeys the pauses gets each item max_wait after it arrived" {
  var merger = stuck(each(counted, leashed)), sent = 0, last: Moment? = none
  for now in 0..=100 {
    while sent <= now and not merger.is_paused("a") {
      send(edit merger, "a", sent)
      sent += 1
    }

    merger.tick(clock(now))
    while merger.next() is some(item) { last = item.time }
  }

  expect last == at(90) and sent == 101
}
