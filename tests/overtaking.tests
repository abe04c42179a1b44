// Pauses, while `max_wait` is taking the merge past a feed that's stuck.

import feedmerge { Limits, Merger, Options }
import random
import ./helpers { at, clock, merger_of, send }

const counted = Options { watermark: :fixed_lag(0s), pause_above: 1 }
const leashed = Options { watermark: :fixed_lag(0s), max_lead: 5s }

// b is active, but silent.
fn stuck(a: Options, b: Options = Options {}) -> Merger<Text, Text> {
  var merger = merger_of(["b"], b)
  merger.join("a", a)
  merger.set_limits(Limits { max_wait: 10s })
  merger
}

test "a reader that obeys the pauses gets each item max_wait after it arrived" {
  var merger = stuck(each(counted, leashed)), sent = 0, last: Moment? = none
  for now in 0..=100 {
    while sent <= now and not merger.is_paused("a") {
      send(edit merger, "a", sent)
      sent += 1
    }

    merger.tick(clock(now))
    while merger.next() is some(item) { last = item.time }
  }

  expect last == at(90) and sent == 101
}

fn random_options(edit rng: random.Rng) -> Options {
  Options {
    watermark: :fixed_lag(rng.below(4) * 1s),
    max_lead: if rng.below(3) == 0 { none } else { rng.below(8) * 1s },
    pause_above: if rng.below(3) == 0 { none } else { rng.below(8) },
  }
}

// Feed 0 is stuck. What was unread when `max_wait` first acted has its own wait to sit out.
test "whatever the options, a stuck feed only delays an obedient reader by max_wait" (seed: u64) {
  var merger = Merger<Int, Int>.new(), rng = random.new(seed)
  wait = rng.below(12)
  rate = 1 + rng.below(4)
  is_silent = each(false, true)
  var sent = List.filled(2 + rng.below(3), 0)
  for id in 0..sent.size { merger.join(id, random_options(edit rng)) }
  merger.set_limits(Limits { max_wait: wait * 1s })
  for now in 0..60 {
    if not is_silent { _ = merger.push(0, at(0), 0) }
    for id in 1..sent.size {
      while sent[id] / rate <= now and not merger.is_paused(id) {
        _ = merger.push(id, at(sent[id] / rate), 0)
        sent[id] += 1
      }
    }

    merger.tick(clock(now))
    if now > 2 * wait { expect merger.watermark == at(now - wait) + 1us }
  }
}
