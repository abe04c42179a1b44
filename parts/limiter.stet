// The limits on the whole merge. They're all that can take the combined watermark past an active
// feed, and they act after the other rules have.

import ./backlog { Backlog }
import ./lag { Span }

pub type Count = Int where it >= 0

// An item is held from when it's accepted until it's released, whether or not it's then taken.
pub data Limits {
  // How long an item may be held, from the first tick after it was accepted. Then it's released,
  // along with every earlier item. With none, it may be held forever, and no wait is timed.
  max_wait: Span? = none,
  // How many items may be held. Beyond that, the earliest are released. With none, any number may.
  max_held: Count? = none,
}

// The wait of the newest item that a tick found. When it's over, the combined watermark moves to
// `until`, just past that item, so the others that the tick found need no Wait of their own.
data Wait { since: MonotonicTime, until: Moment }

pub type Limiter {
  pub readonly limits: Limits = Limits {},
  // These are in order of both their fields. After a tick, each is for a different held item.
  waits: Deque<Wait> = Deque(),
  // How many items a limit has released.
  pub readonly forced: Int = 0,
}

pub fn Limiter.new() -> Limiter { Limiter {} }

pub fn Limiter.set(edit self, limits: Limits) {
  @limits = limits
  if limits.max_wait is none { @waits.clear() }
}

// Starts the waits of the items that have been accepted, which are all before `past_newest`.
pub fn Limiter.tick(edit self, now: MonotonicTime, past_newest: Moment) {
  if @limits.max_wait is none { return }
  if @waits.last() is some(last) and last.until >= past_newest { return }
  @waits.push_back(Wait { since: now, until: past_newest })
}

// Releases each item whose wait has reached `max_wait`, and forgets the waits of released items.
pub fn Limiter.enforce_max_wait<Id: Ordered + Owned, T: Owned>(
  edit self,
  edit watermark: Moment,
  edit backlog: Backlog<Id, T>,
  now: MonotonicTime,
) {
  max_wait = @limits.max_wait else return
  var until = watermark
  while @waits.first() is some(wait) and (wait.until <= until or now - wait.since >= max_wait) {
    until = max(until, wait.until)
    @waits.pop_front()
  }

  _ = backlog.queue_before(watermark)
  watermark = until
  @forced += backlog.queue_before(watermark)
}

// Releases the earliest held items, and any that tie with them, until at most `max_held` are left.
pub inline fn Limiter.enforce_max_held<Id: Ordered + Owned, T: Owned>(
  edit self,
  edit watermark: Moment,
  edit backlog: Backlog<Id, T>,
) {
  max_held = @limits.max_held else return
  _ = backlog.queue_before(watermark)
  while backlog.unqueued_count() > max_held {
    watermark = (backlog.earliest_unqueued() else never) + 1us
    @forced += backlog.queue_before(watermark)
  }
}
