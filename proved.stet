// Laws about whole runs of a merge. This file is only here for its proofs, and the package's users
// can't import it.
//
// Each law is a `pub fn` that makes real calls, and its claims say what must come of them.

import ./feedmerge { Item, Limits, Merger, Options, Status, beginning_of_time }
import ./parts/basics { count_held }

pub type Step =
  | join(Int, Options)
  | leave(Int)
  | push(Int, Moment)
  | declare(Int, Moment)
  | tick(MonotonicTime)
  | set_limits(Limits)
  | next

// Makes the call that a step stands for, and ignores its answer. It's inline, with no claims of its
// own, so that each law's proof sees the claims of that call.
inline fn call(edit merger: Merger<Int, Int>, step: Step) {
  match step {
    :join(id, options) => merger.join(id, options)
    :leave(id) => merger.leave(id)
    :push(id, time) => _ = merger.push(id, time, 0)
    :declare(id, time) => merger.declare(id, time)
    :tick(now) => merger.tick(now)
    :set_limits(limits) => merger.set_limits(limits)
    :next => _ = merger.next()
  }
}

// The first law is about the items, which mustn't be lost, repeated or out of order.

// The accepted items have the values 0, 1, 2 and so on, so that a law can tell them apart.
pub data Run { merger: Merger<Int, Int>, accepted: Int, taken: List<Item<Int, Int>> }

pub fn run(steps: [Step]) -> Run {
  // Items come out by time, then by feed, and then in the order they were pushed.
  claim is_in_order(result.taken)

  // Each accepted item has come out once, or else is still waiting.
  claim every value in 0..result.accepted { copies_of(value, result) == 1 }

  var state = Run { merger: Merger.new(), accepted: 0, taken: [] }
  for step in steps {
    // Both laws follow from this, which each step preserves.
    invariant is_sound(state)

    take_step(edit state, step) catch _ {}
  }

  state
}

fn take_step(edit state: Run, step: Step) {
  proved require is_sound(state)
  claim is_sound(state)

  match step {
    :push(id, time) => if state.merger.push(id, time, state.accepted) is :accepted {
      state.accepted += 1
    }
    :next => if state.merger.next() is some(item) { state.taken.push(item) }
    else => {
      call(edit state.merger, step)

      // No other call touches the items.
      prove is_permutation(state.merger.waiting(), (old state).merger.waiting())
      prove state.merger.accepted_count() == (old state).merger.accepted_count()
      prove state.merger.watermark >= (old state).merger.watermark
    }
  }
}

spec fn precedes(a: Item<Int, Int>, b: Item<Int, Int>) -> Bool {
  (a.time, a.feed, a.value) <= (b.time, b.feed, b.value)
}

pub spec fn is_in_order(items: [Item<Int, Int>]) -> Bool {
  every i in 1..items.size { precedes(items[i - 1], items[i]) }
}

pub spec fn copies_of(value: Int, state: Run) -> Int {
  state.taken.count(item => item.value == value)
    + state.merger.waiting().count(entry => entry.item.value == value)
}

// What holds between one step and the next.
spec fn is_sound(state: Run) -> Bool {
  state.accepted == state.merger.accepted_count()
    and state.accepted >= 0
    and is_in_order(state.taken)
    and (every entry in state.merger.waiting() { entry.item.value == entry.arrival })
    and (every value: Int {
      copies_of(value, state) == if 0 <= value < state.accepted { 1 } else { 0 }
    })
    and if state.taken.last() is some(last) {
      last.time < state.merger.watermark
        and every entry in state.merger.waiting() { precedes(last, entry.item) }
    }
}

// The next law is about harm to a feed. It judges the merger by a log that its caller could keep,
// of what was sent and when. It takes the merger's word for one thing that a caller can't see,
// which is whether an exception to pausing applies. Merger's own claims say exactly when one does.

// What one feed has done since it joined.
pub data History {
  options: Options,
  newest: Moment = beginning_of_time,
  declared: Moment = beginning_of_time,
  accepted: List<Moment> = [],
  // The first tick since it was last heard, or was seen to be paused. A stale one doesn't count.
  silent_from: MonotonicTime? = none,
}

// `furthest` is the latest time that any feed has declared, or just past the newest accepted item.
pub data Watch {
  merger: Merger<Int, Int>,
  clock: MonotonicTime = MonotonicTime.distant_past(),
  furthest: Moment = beginning_of_time,
  // The latest time that has been accepted or declared, and the first tick since that changed.
  front: Moment = beginning_of_time,
  still_from: MonotonicTime? = none,
  history: History? = none,
  // Whether an item of the watched feed has been wrongly believed, or wrongly called too far ahead.
  has_misjudged: Bool = false,
}

// Takes the steps, and keeps the history of one feed, which can be any of them.
pub fn watch(watched: Int, steps: [Step]) -> Watch {
  // No item is made late by a time that no feed has reached, or by an item that was handed back.
  claim result.merger.watermark <= result.furthest

  // No time beyond a feed's allowance gets in, and none within it is turned away as too far ahead.
  claim not result.has_misjudged

  // A feed isn't dropped, taken to promise more than it did, set aside before its time, or waited
  // for after it.
  claim if result.history is some(history) {
    result.merger.status(watched) is some(status) and is_fair(status, history, result.clock)
  } else {
    result.merger.status(watched) is none
  }

  // A feed isn't paused for items that aren't its own, or were handed back, or have been released.
  // Nor does one that's ahead run on with too many held, except while no feed may be paused.
  claim if result.history is some(history) and result.merger.status(watched) is some(status) {
    is_paused_fairly(status, history, result.merger.watermark, result.merger.may_pause())
  }

  var state = Watch { merger: Merger.new() }
  for step in steps {
    // The laws follow from this, which each step preserves.
    invariant matches_log(state, watched) and has_noted_pause(state, watched)
    invariant not state.has_misjudged

    watch_step(edit state, watched, step) catch _ {}
    note_pause(edit state, watched)
  }

  state
}

fn watch_step(edit state: Watch, watched: Int, step: Step) {
  proved require matches_log(state, watched) and has_noted_pause(state, watched)
  claim matches_log(state, watched) and state.has_misjudged == (old state).has_misjudged

  // Each call is made beside its entry in the log. The proof is lost if `call` makes it beforehand.
  match step {
    :join(id, options) => {
      state.merger.join(id, options)
      if id == watched { state.history = History { options } }
    }
    :leave(id) => {
      state.merger.leave(id)
      if id == watched { state.history = none }
    }
    :push(id, time) => watch_push(edit state, watched, id, time)
    :declare(id, time) => watch_declaration(edit state, watched, id, time)
    :tick(now) => watch_tick(edit state, watched, now)
    :set_limits(_) | :next => call(edit state.merger, step)
  }
}

fn watch_push(edit state: Watch, watched: Int, id: Int, time: Moment) {
  proved require matches_log(state, watched) and has_noted_pause(state, watched)
  claim matches_log(state, watched) and state.has_misjudged == (old state).has_misjudged

  outcome = state.merger.push(id, time, 0)
  is_believed = outcome is not :too_far(_)
  if id == watched and is_believed != state.allows(time) { state.has_misjudged = true }
  if outcome is :accepted {
    state.furthest = max(state.furthest, time + 1us)
    state.raise_front(time)
  }

  prove matches_front(state)
  if id == watched and is_believed and edit state.history is some(history) {
    history.newest = max(history.newest, time)
    if outcome is :accepted { history.accepted.push(time) }
    history.silent_from = none
  }
}

fn watch_declaration(edit state: Watch, watched: Int, id: Int, time: Moment) {
  proved require matches_log(state, watched) and has_noted_pause(state, watched)
  claim matches_log(state, watched) and state.has_misjudged == (old state).has_misjudged

  state.merger.declare(id, time)
  state.furthest = max(state.furthest, time)
  state.raise_front(time)
  prove matches_front(state)
  if id == watched and edit state.history is some(history) {
    history.declared = max(history.declared, time)
    history.silent_from = none
  }
}

fn watch_tick(edit state: Watch, watched: Int, now: MonotonicTime) {
  proved require matches_log(state, watched) and has_noted_pause(state, watched)
  claim matches_log(state, watched) and state.has_misjudged == (old state).has_misjudged

  was_paused = state.merger.is_paused(watched)
  state.merger.tick(now)
  prove is_within_reach(state)
  if now < state.clock { return }
  state.clock = now
  state.still_from = state.still_from else now
  prove matches_front(state)
  if edit state.history is some(history) {
    history.silent_from = if was_paused { none } else { history.silent_from else now }
  }
}

// A pause ends a silence, even if it's over before the next tick.
fn note_pause(edit state: Watch, watched: Int) {
  proved require matches_history(state, watched)
  claim matches_history(state, watched) and has_noted_pause(state, watched)
  claim identical(state, Watch { ..old state, history: state.history })

  if state.merger.is_paused(watched) and edit state.history is some(history) {
    history.silent_from = none
  }
}

fn Watch.raise_front(edit self, time: Moment) {
  if time > @front { @still_from = none }
  @front = max(@front, time)
}

// Whether a time is within the watched feed's allowance. The sum is exact, not clamped.
fn Watch.allows(self, time: Moment) -> Bool {
  history = @history else return true
  jump = history.options.max_jump else return true
  standstill = @clock - (@still_from else @clock)
  @front == beginning_of_time
    or time.micros() <= @front.micros() + jump.micros() + standstill.micros()
}

pub spec fn is_fair(status: Status, history: History, clock: MonotonicTime) -> Bool {
  is_promised(status.watermark, history)
    and if status.state is :idle {
      has_timed_out(history, clock)
    } else {
      not should_be_idle(history, clock)
    }
}

pub spec fn is_paused_fairly(
  status: Status,
  history: History,
  combined: Moment,
  may_pause: Bool,
) -> Bool {
  lead = status.watermark.micros() - combined.micros()
  held = history.accepted.count(time => time >= combined)
  is_within_both = (if history.options.max_lead is some(most) { lead <= most.micros() })
    and if history.options.pause_above is some(most) { held <= most }

  match status.state {
    :paused => may_pause and lead > 0 and not is_within_both
    :running => not may_pause or lead <= 0 or is_within_both
    :idle => true
  }
}

// Whether a watermark is what the feed declared, or trails its newest item by a lag that it allows.
spec fn is_promised(watermark: Moment, history: History) -> Bool {
  match history.options.watermark {
    :declared => watermark == history.declared
    :fixed_lag(lag) => watermark == max(history.declared, history.newest - lag)
    :learned(learning) => watermark >= max(history.declared, history.newest - learning.at_most)
      and watermark <= max(history.declared, history.newest - learning.at_least)
  }
}

spec fn has_timed_out(history: History, clock: MonotonicTime) -> Bool {
  history.options.idle_after is some(timeout)
    and history.silent_from is some(start)
    and clock - start >= timeout
}

// The tick that finds a silence doesn't have to end it, even with a timeout of 0s.
spec fn should_be_idle(history: History, clock: MonotonicTime) -> Bool {
  has_timed_out(history, clock) and history.silent_from != clock
}

// Whether the merger agrees with the log, as it does between one step and the next.
spec fn matches_log(state: Watch, watched: Int) -> Bool {
  is_within_reach(state) and matches_history(state, watched)
}

spec fn is_within_reach(state: Watch) -> Bool {
  state.merger.watermark <= state.furthest
    and (every entry in state.merger.waiting() { entry.item.time < state.furthest })
    and every _, feed in state.merger.members() {
      feed.watermark <= state.furthest and feed.newest <= state.furthest
    }
}

spec fn matches_history(state: Watch, watched: Int) -> Bool {
  if state.merger.clock() != state.clock or not matches_front(state) { return false }
  history = state.history else return not state.merger.members().has(watched)
  state.merger.members().get(watched) is some(feed)
    and feed.options == history.options
    and feed.newest == history.newest
    and feed.accepted == history.accepted
    and is_promised(feed.watermark, history)
    and match feed.activity {
      :heard => history.silent_from is none or state.merger.should_pause(feed)
      :silent_since(start) =>
        history.silent_from == start and not should_be_idle(history, state.clock)
      :idle => has_timed_out(history, state.clock)
    }
}

// Whether the log is timing no silence for a feed that's paused.
spec fn has_noted_pause(state: Watch, watched: Int) -> Bool {
  if state.history is some(history)
      and state.merger.members().get(watched) is some(feed)
      and state.merger.should_pause(feed) {
    history.silent_from is none
  }
}

spec fn matches_front(state: Watch) -> Bool {
  front = state.merger.current_front()
  front.time() == state.front and front.still_since() == state.still_from
}

// The laws below are about the opposite harm, of a `max_jump` that locks true items out.

// After a quiet spell of any length, an item that has only kept pace with the clock is believed.
pub fn carries_on(
  edit merger: Merger<Int, Int>,
  before: Item<Int, Int>,
  dusk: MonotonicTime,
  dawn: MonotonicTime,
  after: Item<Int, Int>,
) -> Bool {
  proved require merger.clock() <= dusk <= dawn and after.time - before.time <= dawn - dusk
  claim if succeeds { result }

  if merger.push(before.feed, before.time, before.value) is :too_far(_) { return true }
  prove merger.current_front().time() >= before.time and merger.clock() <= dusk
  merger.tick(dusk)
  prove merger.clock() == dusk
    and merger.current_front().still_since() is some(start)
    and start <= dusk
  merger.tick(dawn)
  merger.push(after.feed, after.time, after.value) is not :too_far(_)
}

// Whatever has happened to a merge, an item is believed once any feed has declared its time.
pub fn can_be_confirmed(edit merger: Merger<Int, Int>, witness: Int, item: Item<Int, Int>) -> Bool {
  claim if succeeds { result }

  merger.declare(witness, item.time)

  // The front has reached the item, and a standstill can only add to its allowance.
  prove merger.current_front().time() >= item.time
  prove if merger.current_front().still_since() is some(start) { start <= merger.clock() }
  merger.push(item.feed, item.time, item.value) is not :too_far(_)
}

// The laws below are about the harm of waiting without end, and of limits that cut in too soon.

// Whatever the feeds do, an item is released once the clock is `max_wait` past its first tick, if
// the limits are left alone.
pub fn gets_out(
  edit merger: Merger<Int, Int>,
  item: Item<Int, Int>,
  first: MonotonicTime,
  steps: [Step],
  last: MonotonicTime,
) -> Bool {
  proved require merger.clock() <= first <= last
  proved require merger.limits().max_wait is some(max_wait) and last - first >= max_wait
  claim if succeeds { result }

  spec arrival = merger.accepted_count()
  if merger.push(item.feed, item.time, item.value) is :too_far(_) { return true }

  // The item is late, or it's waiting and has no wait yet, so the tick starts one.
  prove merger.wait_starts().size <= arrival
  prove item.time < merger.watermark
    or any entry in merger.waiting() { entry.item.time == item.time and entry.arrival == arrival }

  merger.tick(first)
  for step in steps {
    invariant is_out_or_timed(merger, item.time, arrival, first)

    if step is :set_limits(_) { continue }
    call(edit merger, step) catch _ {}
  }

  merger.tick(last)

  prove is_out_or_timed(merger, item.time, arrival, first)
  proof is_out_in_time(merger, item.time, arrival, first)
  item.time < merger.watermark
}

// An item whose wait has reached `max_wait` can't still be held. This is a lemma because the prover
// doesn't find it among all that's known at the end of `gets_out`.
proof fn is_out_in_time(
  merger: Merger<Int, Int>,
  time: Moment,
  arrival: Int,
  first: MonotonicTime,
) {
  require is_out_or_timed(merger, time, arrival, first)
  require merger.limits().max_wait is some(max_wait) and merger.clock() - first >= max_wait
  claim time < merger.watermark
}

// Whether an item has been released, or is still there with the wait that it started at `first`.
spec fn is_out_or_timed(
  merger: Merger<Int, Int>,
  time: Moment,
  arrival: Int,
  first: MonotonicTime,
) -> Bool {
  time < merger.watermark
    or merger.wait_starts().get(arrival) == first
      and any entry in merger.waiting() { entry.item.time == time and entry.arrival == arrival }
}

// Nothing is forced out of a run that's shorter than `max_wait`, and has at most `max_held` calls,
// if the limits are left alone.
pub fn stays_within(limits: Limits, from: MonotonicTime, to: MonotonicTime, steps: [Step]) -> Int {
  proved require from <= to and every step in steps {
    if step is :tick(now) { from <= now <= to }
  }

  proved require if limits.max_wait is some(max_wait) { to - from < max_wait }
  proved require if limits.max_held is some(max_held) { steps.size <= max_held }
  claim result == 0

  var merger = Merger<Int, Int>.new()
  merger.set_limits(limits)
  for done, step in steps {
    invariant merger.limits() == limits and merger.forced() == 0 and merger.waiting().size <= done
    invariant merger.clock() <= to and every start in merger.wait_starts() { from <= start }

    if step is :set_limits(_) { continue }
    call(edit merger, step) catch _ {}
  }

  merger.forced()
}

// The laws below are about the harm of pausing a feed for what the others do.

// Once a tick has overtaken a feed, no other is made to wait for it, for as long as it stays behind
// and `max_wait` isn't removed.
pub fn keeps_reading(
  edit merger: Merger<Int, Int>,
  stuck: Int,
  watched: Int,
  now: MonotonicTime,
  steps: [Step],
) -> Bool {
  claim result

  forced = merger.forced()
  merger.tick(now)
  if merger.forced() == forced or not is_behind(merger, stuck) { return true }
  for step in steps {
    invariant merger.is_overtaking()

    if step is :set_limits(limits) and limits.max_wait is none { return true }
    call(edit merger, step) catch _ {}
    if not is_behind(merger, stuck) { return true }
  }

  not merger.is_paused(watched)
}

fn is_behind(merger: Merger<Int, Int>, id: Int) -> Bool {
  merger.status(id) is some(status)
    and status.state is not :idle
    and status.watermark < merger.watermark
}

// Returns whether a feed that's free to send still is, after any call but its own push or
// declaration. Only the end of an exception to pausing can change that.
pub fn stays_free(edit merger: Merger<Int, Int>, watched: Int, step: Step) -> Bool {
  proved require not merger.is_paused(watched)
  proved require if step is :push(id, _) | :declare(id, _) { id != watched }
  claim if succeeds {
    result or not (old merger).may_pause() and merger.may_pause()
  }

  call(edit merger, step)

  // The combined watermark doesn't go back, so no more of its items are held than before.
  prove if (old merger).members().get(watched) is some(was) {
    count_held(was.accepted, merger.watermark) <= count_held(was.accepted, (old merger).watermark)
  }

  not merger.is_paused(watched)
}
