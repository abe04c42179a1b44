// The front is the latest time that any feed has had accepted or has declared. An item is too far
// ahead if it's too far past that.

import ./basics { Span, beginning_of_time }

// Whether the front has moved is worked out when it's asked, so that a push needn't record it.
pub type Front {
  // The earliest watermark that would release every item that has been accepted.
  pub readonly past_newest: Moment = beginning_of_time,
  latest_declared: Moment = beginning_of_time,
  // Where the latest tick found the front, and the first tick that found it there.
  found_at: Moment = beginning_of_time,
  found_since: MonotonicTime? = none,
}
  claim @found_at <= max(@past_newest - 1us, @latest_declared)

pub fn Front.new() -> Front { Front {} }

pub fn Front.time(self) -> Moment { max(@past_newest - 1us, @latest_declared) }

// Returns the first tick since the front last moved.
pub fn Front.still_since(self) -> MonotonicTime? {
  if @time() == @found_at { @found_since } else { none }
}

pub fn Front.accept(edit self, time: Moment) { @past_newest = max(@past_newest, time + 1us) }

pub fn Front.declare(edit self, time: Moment) { @latest_declared = max(@latest_declared, time) }

pub fn Front.tick(edit self, now: MonotonicTime) {
  claim @time() == (old self).time() and @still_since() == ((old self).still_since() else now)
  claim @past_newest == old @past_newest

  @found_since = @still_since() else now
  @found_at = @time()
}

// The standstill is added to `max_jump` so that live feeds can carry on after a quiet spell.
pub fn Front.allows(self, time: Moment, max_jump: Span, latest_tick: MonotonicTime) -> Bool {
  standstill = if @still_since() is some(start) { latest_tick - start } else { 0s }
  @time() == beginning_of_time or time - @time() <= max_jump + standstill
}
