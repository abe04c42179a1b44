// These take under a second. If each call looked at every feed, they would run out of time.

import feedmerge { Merger, Options, Policy }
import ./helpers { at }

const feed_count = 50_000

test "pushes and heartbeats stay cheap while many feeds share the lowest watermark" {
  options = Options { watermark: each(Policy.declared, :fixed_lag(5s)) }
  var merger = Merger<Int, Int>.new()
  for id in 0..feed_count {
    merger.join(id, options)
    merger.declare(id, at(0))
  }

  for id in 0..feed_count { expect merger.push(id, at(1), id) is :accepted }
  expect merger.watermark == at(0) and merger.size() == feed_count
}
