// Finds how far the slowest active feed has got, by looking at every feed.

import ./feed { Feed }
import ./rules { has_idle }

// The lowest of the active feeds' watermarks, and whether any feed is idle.
pub data Survey { lowest: Moment?, has_idle: Bool }

pub fn survey<Id: Key>(all: Map<Id, Feed>) -> Survey {
  claim every _, feed in all {
    if feed.is_active() { result.lowest is some(time) and time <= feed.watermark }
  }

  claim if result.lowest is some(time) {
    any _, feed in all { feed.is_active() and feed.watermark == time }
  }

  claim result.has_idle == has_idle(all)

  var lowest: Moment? = none, found_idle = false
  for _, feed in all {
    if feed.is_active() {
      lowest = min(lowest else feed.watermark, feed.watermark)
    } else {
      found_idle = true
    }
  }

  Survey { lowest, has_idle: found_idle }
}
