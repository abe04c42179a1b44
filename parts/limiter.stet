// The limits on the whole merge. They're all that can take the combined watermark past an active
// feed, and they act after the other rules have.

import ./backlog { Backlog }

pub type Count = Int where it >= 0

// An item is held from when it's accepted until it's released, whether or not it's then taken.
pub data Limits {
  // How many items may be held. Beyond that, the earliest are released. With none, any number may.
  max_held: Count? = none,
}

pub type Limiter {
  pub readonly limits: Limits = Limits {},
  // How many items a limit has released.
  pub readonly forced: Int = 0,
}

pub fn Limiter.new() -> Limiter { Limiter {} }

pub fn Limiter.set(edit self, limits: Limits) { @limits = limits }

// Releases the earliest held items, and any that tie with them, until at most `max_held` are left.
pub fn Limiter.enforce_max_held<Id: Ordered + Owned, T: Owned>(
  edit self,
  edit watermark: Moment,
  edit backlog: Backlog<Id, T>,
) {
  max_held = @limits.max_held else return
  _ = backlog.queue_before(watermark)
  while backlog.unqueued_count() > max_held {
    watermark = (backlog.earliest_unqueued() else never) + 1us
    @forced += backlog.queue_before(watermark)
  }
}
