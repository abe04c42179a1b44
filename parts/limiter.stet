// The limits on the whole merge. They're all that can take the combined watermark past an active
// feed, and they act after the other rules have.

import ./backlog { Backlog, Entry }
import ./basics { Count, Span }

// An item is held from when it's accepted until it's released, whether or not it's then taken.
pub data Limits {
  // How long an item may be held, from the first tick after it was accepted. Then it's released,
  // along with every earlier item. With none, it may be held forever, and no wait is timed.
  max_wait: Span? = none,
  // How many items may be held. Beyond that, the earliest are released. With none, any number may.
  max_held: Count? = none,
}

// The wait of the newest item that a tick found. When it's over, the combined watermark moves to
// `until`, just past that item, so the others that the tick found need no Wait of their own.
data Wait { since: MonotonicTime, until: Moment }

// What `max_wait` has done in a call. It's `off` if there's no such limit.
pub type WaitEffect = nothing | released | off

pub type Limiter {
  pub readonly limits: Limits = Limits {},
  waits: Deque<Wait> = Deque(),
  // When each item's wait started, by its `arrival`. Items past the end haven't started one. This
  // is for claims to be stated in, and takes no memory.
  pub readonly starts: ProofOnly<List<MonotonicTime>> = proof_only([]),
  // How many items a limit has released.
  pub readonly forced: Int = 0,
}
  claim if @limits.max_wait is none { @waits.size == 0 and @starts.size == 0 }
  claim are_rising(@waits.items())

pub fn Limiter.new() -> Limiter { Limiter {} }

pub fn Limiter.set(edit self, limits: Limits) {
  @limits = limits
  if limits.max_wait is none {
    @waits.clear()
    @starts = proof_only([])
  }
}

// Starts the waits of the items that have been accepted, which are all before `past_newest`, and
// then enforces `max_wait`.
pub fn Limiter.tick<Id: Ordered + Owned, T: Owned>(
  edit self,
  edit watermark: Moment,
  edit backlog: Backlog<Id, T>,
  past_newest: Moment,
  now: MonotonicTime,
) -> WaitEffect {
  proved require @is_in_step(backlog, watermark, now)
  proved require every entry in backlog.entries() { entry.item.time < past_newest }
  proved require past_newest <= watermark
    or any entry in backlog.entries() { entry.item.time + 1us == past_newest }

  claim has_forced(@forced - old @forced, backlog, old backlog, watermark, old watermark)
  claim @limits == old @limits and @has_started_waits(old @starts, backlog.arrivals, now)
  claim @is_in_step(backlog, watermark, now) and @is_none_overdue(watermark, backlog, now)
  claim watermark == old watermark or @is_past_overdue(watermark, backlog, now)
  claim @is_effect(result, watermark, old watermark)

  if @limits.max_wait is none { return :off }
  @starts = proof_only(padded(@starts, backlog.arrivals, now))
  is_covered = @waits.last() is some(last) and last.until >= past_newest
  if not is_covered { @waits.push_back(Wait { since: now, until: past_newest }) }
  prove every entry in backlog.entries() { @starts[entry.arrival] <= now }
  @enforce_max_wait(edit watermark, edit backlog, now)
}

// Releases each item whose wait has reached `max_wait`, and forgets the waits of released items.
pub fn Limiter.enforce_max_wait<Id: Ordered + Owned, T: Owned>(
  edit self,
  edit watermark: Moment,
  edit backlog: Backlog<Id, T>,
  now: MonotonicTime,
) -> WaitEffect {
  proved require @is_in_step(backlog, watermark, now)
  claim has_forced(@forced - old @forced, backlog, old backlog, watermark, old watermark)
  claim @limits == old @limits and @starts == old @starts
  claim @is_in_step(backlog, watermark, now) and @is_none_overdue(watermark, backlog, now)
  claim watermark == old watermark or @is_past_overdue(watermark, backlog, now)
  claim @is_effect(result, watermark, old watermark)

  // No Wait is kept for an item that has been released.
  claim every wait in @waits.items() { wait.until > watermark }

  max_wait = @limits.max_wait else return :off
  var until = watermark
  while @waits.first() is some(wait) and (wait.until <= until or now - wait.since >= max_wait) {
    decreases @waits.size

    // Dropping the first Wait leaves the others in order.
    invariant until >= watermark and are_rising(@waits.items())

    until = max(until, wait.until)
    @waits.pop_front()
  }

  // The waits rise in both fields, so what stopped the loop at the first is true of them all.
  prove every wait in @waits.items() { wait.until > until and now - wait.since < max_wait }
  prove are_timed(backlog.entries(), @waits.items(), @starts, until)
  prove are_needed(backlog.entries(), @waits.items(), @starts, until)
  prove @is_none_overdue(until, backlog, now)

  // It only moves to just past an item whose wait is over.
  prove until == watermark or @is_past_overdue(until, backlog, now)
  _ = backlog.queue_before(watermark)
  has_released = until > watermark
  watermark = until
  @forced += backlog.queue_before(watermark)
  if has_released { :released } else { :nothing }
}

// Releases the earliest held items, and any that tie with them, until at most `max_held` are left.
// It's inline so that it doesn't slow a merge without that limit.
pub inline fn Limiter.enforce_max_held<Id: Ordered + Owned, T: Owned>(
  edit self,
  edit watermark: Moment,
  edit backlog: Backlog<Id, T>,
) {
  proved require backlog.is_queue_before(watermark)
  proved require every entry in backlog.entries() { entry.item.time + 1us > entry.item.time }
  claim has_forced(@forced - old @forced, backlog, old backlog, watermark, old watermark)
  claim identical(self, Limiter { ..old self, forced: @forced })
  claim every now: MonotonicTime {
    if (old self).is_in_step(old backlog, old watermark, now) {
      @is_in_step(backlog, watermark, now)
    }
  }

  claim not @is_too_many(backlog.count_from(watermark))
  claim watermark == old watermark or @is_past_excess(watermark, backlog)

  max_held = @limits.max_held else return
  _ = backlog.queue_before(watermark)
  while backlog.unqueued_count() > max_held {
    decreases backlog.unqueued_count()
    invariant has_forced(@forced - old @forced, backlog, old backlog, watermark, old watermark)
    invariant backlog.unqueued_count() == backlog.count_from(watermark)

    earliest = backlog.earliest_unqueued() else never
    prove earliest >= watermark and backlog.is_queue_before(earliest)
    watermark = earliest + 1us
    @forced += backlog.queue_before(watermark)
    prove backlog.count_from(earliest) > max_held
  }

  proof stays_in_step(old self, old backlog, backlog, [], watermark)
}

// The rest is only for claims.

pub spec fn Limiter.is_too_many(self, held: Int) -> Bool {
  @limits.max_held is some(max_held) and held > max_held
}

spec fn Limiter.is_effect(self, effect: WaitEffect, watermark: Moment, before: Moment) -> Bool {
  (effect is :off) == (@limits.max_wait is none) and (effect is :released) == (watermark > before)
}

// Whether an item's wait has reached `max_wait`.
spec fn Limiter.is_overdue(self, arrival: Int, now: MonotonicTime) -> Bool {
  @limits.max_wait is some(max_wait)
    and 0 <= arrival < @starts.size
    and now - @starts[arrival] >= max_wait
}

pub spec fn Limiter.is_none_overdue<Id: Ordered + Owned, T: Owned>(
  self,
  watermark: Moment,
  backlog: Backlog<Id, T>,
  now: MonotonicTime,
) -> Bool {
  every entry in backlog.entries() {
    entry.item.time < watermark or not @is_overdue(entry.arrival, now)
  }
}

// Whether the watermark is just past an item whose wait has reached `max_wait`.
pub spec fn Limiter.is_past_overdue<Id: Ordered + Owned, T: Owned>(
  self,
  watermark: Moment,
  backlog: Backlog<Id, T>,
  now: MonotonicTime,
) -> Bool {
  any entry in backlog.entries() {
    entry.item.time + 1us == watermark and @is_overdue(entry.arrival, now)
  }
}

// Whether the watermark is just past an item that couldn't be held without exceeding `max_held`.
pub spec fn Limiter.is_past_excess<Id: Ordered + Owned, T: Owned>(
  self,
  watermark: Moment,
  backlog: Backlog<Id, T>,
) -> Bool {
  any entry in backlog.entries() {
    entry.item.time + 1us == watermark and @is_too_many(backlog.count_from(entry.item.time))
  }
}

// Whether a tick has kept the waits from `before`, and started the others if there's a `max_wait`.
pub spec fn Limiter.has_started_waits(
  self,
  before: [MonotonicTime],
  accepted: Int,
  now: MonotonicTime,
) -> Bool {
  @starts.size == (if @limits.max_wait is none { 0 } else { accepted })
    and every i, start in @starts {
      start == if i < before.size { before[i] } else { now }
    }
}

// Adds `now` to the end of a list until it has `size` items.
spec fn padded(starts: [MonotonicTime], size: Int, now: MonotonicTime) -> [MonotonicTime] {
  claim result.size == max(size, 0)
  claim every i, start in result {
    start == if i < starts.size { starts[i] } else { now }
  }

  range_list(0, size).map(i => starts.get(i) else now)
}

// Whether the watermark has moved forward by `count` items, and the backlog has the same ones.
spec fn has_forced<Id: Ordered + Owned, T: Owned>(
  count: Int,
  backlog: Backlog<Id, T>,
  backlog_before: Backlog<Id, T>,
  watermark: Moment,
  watermark_before: Moment,
) -> Bool {
  watermark >= watermark_before
    and count == backlog.count_from(watermark_before) - backlog.count_from(watermark)
    and is_permutation(backlog.entries(), backlog_before.entries())
    and backlog.arrivals == backlog_before.arrivals
    and backlog.is_queue_before(watermark)
}

// What holds between calls. The few `waits` give the same answers as all of the `starts` would.
pub spec fn Limiter.is_in_step<Id: Ordered + Owned, T: Owned>(
  self,
  backlog: Backlog<Id, T>,
  watermark: Moment,
  now: MonotonicTime,
) -> Bool {
  backlog.is_queue_before(watermark)
    and @starts.size <= backlog.arrivals
    and (every start in @starts { start <= now })
    and (every wait in @waits.items() { wait.since <= now })
    and are_timed(backlog.entries(), @waits.items(), @starts, watermark)
    and are_needed(backlog.entries(), @waits.items(), @starts, watermark)
}

// Queuing released items, or taking them, doesn't put the waits out of step.
pub proof fn stays_in_step<Id: Ordered + Owned, T: Owned>(
  limiter: Limiter,
  before: Backlog<Id, T>,
  after: Backlog<Id, T>,
  taken: [Entry<Id, T>],
  watermark: Moment,
) {
  require after.arrivals == before.arrivals and after.is_queue_before(watermark)
  require is_permutation(after.entries() + taken, before.entries())
  require every entry in taken { entry.item.time < watermark }
  claim every from: Moment, now: MonotonicTime {
    if from <= watermark and limiter.is_in_step(before, from, now) {
      limiter.is_in_step(after, watermark, now)
    }
  }
}

// Whether each held item whose wait has started has a Wait that will release it in time.
spec fn are_timed<Id: Ordered + Owned, T: Owned>(
  entries: [Entry<Id, T>],
  waits: [Wait],
  starts: [MonotonicTime],
  watermark: Moment,
) -> Bool {
  opaque
  every entry in entries {
    if entry.item.time >= watermark and 0 <= entry.arrival < starts.size {
      any wait in waits {
        entry.item.time < wait.until and wait.since <= starts[entry.arrival]
      }
    }
  }
}

// Whether each Wait that could still release anything is for an item that has waited that long.
spec fn are_needed<Id: Ordered + Owned, T: Owned>(
  entries: [Entry<Id, T>],
  waits: [Wait],
  starts: [MonotonicTime],
  watermark: Moment,
) -> Bool {
  opaque
  every wait in waits {
    wait.until <= watermark or any entry in entries {
      entry.item.time + 1us == wait.until
        and 0 <= entry.arrival < starts.size
        and starts[entry.arrival] <= wait.since
    }
  }
}

spec fn are_rising(waits: [Wait]) -> Bool {
  opaque
  every i in 0..waits.size, j in i + 1..waits.size {
    waits[i].since <= waits[j].since and waits[i].until < waits[j].until
  }
}
