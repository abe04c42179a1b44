// Tells whether more than `pause_above` of one feed's items are held.

import ./limiter { Count }

// Items are released in time order, so too many are held exactly when the newest `limit + 1` all
// are. A Tally keeps just their times, and needn't be told when an item is released.
pub type Tally { pub readonly limit: Count, newest: Heap<Moment> = Heap() }

pub fn Tally.new(limit: Count) -> Tally { Tally { limit } }

// Notes the time of an item that was accepted.
pub fn Tally.add(edit self, time: Moment, combined: Moment) {
  was_full = @newest.size > @limit
  @newest.push(time, is_earlier)

  // A released time makes way too, or a limit that's never reached would keep them all.
  if was_full or @has_released(combined) { @newest.pop(is_earlier) }
}

pub fn Tally.is_over(self, combined: Moment) -> Bool {
  @newest.size > @limit and not @has_released(combined)
}

fn Tally.has_released(self, combined: Moment) -> Bool {
  @newest.peek() is some(earliest) and earliest < combined
}

fn is_earlier(a: Moment, b: Moment) -> Bool { a < b }
