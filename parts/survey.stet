// Finds how far the slowest active feed has got, by looking at every feed.

import ./basics { end_of_time }
import ./feed { Feed }
import ./rules { has_idle }

// The lowest of the active feeds' watermarks, and whether any feed is idle.
pub data Survey { lowest: Moment?, has_idle: Bool }

pub fn survey<Id: Key>(all: Map<Id, Feed>) -> Survey {
  claim every _, feed in all {
    if feed.is_active() { result.lowest is some(time) and time <= feed.watermark }
  }

  claim if result.lowest is some(time) {
    any _, feed in all { feed.is_active() and feed.watermark == time }
  }

  claim result.has_idle == has_idle(all)

  var lowest = end_of_time, idle_count = 0
  for _, feed in all {
    // Either every feed so far was idle, or `lowest` is an active one's watermark.
    invariant idle_count + _rest.size() == all.size and lowest == end_of_time
      or any _, found in all { found.is_active() and found.watermark == lowest }

    if feed.is_active() { lowest = min(lowest, feed.watermark) } else { idle_count += 1 }
  }

  Survey { lowest: if idle_count < all.size { lowest } else { none }, has_idle: idle_count > 0 }
}
