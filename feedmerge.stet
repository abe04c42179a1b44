// Merges live feeds, each slightly out of order, into one stream in time order.
//
// Each feed has a watermark, a time before which nothing more is expected from it. The combined
// watermark follows the lowest of the active feeds' watermarks, but never goes backward. Items
// before it are released, and an item that arrives behind it is handed back as late. While a feed
// is idle, it stops just past the newest item. Limits on the whole merge can take it past a feed
// that's behind.
//
// A Merger does no input or output and reads no clock. You push items in, and take them out.

pub module

import ./parts/backlog
import ./parts/basics { end_of_time }
import ./parts/feed as feeds { Feed }
import ./parts/front { Front }
import ./parts/lag
import ./parts/limiter { Limiter }
import ./parts/pacer { Pacer, is_floor_of }
import ./parts/roster { Roster }
import ./parts/rules {
  allowed_by, are_paused_heard, calls_for_pause, has_active, has_idle, has_observed, is_awaited,
  is_kept, is_raised_to, is_too_far, is_trailed, pauses_nobody,
}
import ./parts/survey { survey }

part terms

// The earliest Moment, which is where every watermark starts.
pub const beginning_of_time: Moment = basics.beginning_of_time

claim every time: Moment { beginning_of_time <= time <= end_of_time }

// How one feed is treated.
pub type Options = feeds.Options
pub type Policy = feeds.Policy
pub type Learning = lag.Learning
pub type Span = basics.Span
pub type Window = lag.Window

// Limits on the whole merge.
pub type Limits = limiter.Limits
pub type Count = basics.Count

// A feed's `state`, `watermark` and `lag`.
pub type Status = feeds.Status
pub type State = feeds.State

// An item has a `feed`, a `time` and a `value`.
pub type Item<Id: Ordered + Owned, T: Owned> = backlog.Item<Id, T>

// What became of an item that was pushed. One that's late, or too far ahead, is handed back.
pub type Outcome<Id: Ordered + Owned, T: Owned> =
  | accepted
  | late(Item<Id, T>)
  | too_far(Item<Id, T>)

// Why a call was refused. Such a call changes nothing.
pub type Refusal = unknown_feed | already_joined | time_out_of_range

Refusal is Shown {
  fn text(self) -> Text {
    match self {
      :unknown_feed => "that feed hasn't joined the merge"
      :already_joined => "that feed has already joined the merge"
      :time_out_of_range => "an item's time has to be before the latest Moment"
    }
  }
}

// Merges values of type T, from feeds that are named by an Id such as a Text or an Int. Items with
// the same time come out in the order of their feeds' ids, and then in the order they were pushed.
pub type Merger<Id: Key + Ordered + Copy + Owned, T: Owned> {
  roster: Roster<Id>,
  backlog: backlog.Backlog<Id, T>,
  // The combined watermark. Everything before it has been released, so once `next` returns none,
  // no earlier item will ever come out.
  pub readonly watermark: Moment,
  pacer: Pacer<Id>,
  front: Front,
  // The latest reading of the clock that `tick` has been given.
  latest_tick: MonotonicTime,
  limiter: Limiter,
}
  // The combined watermark never goes backward, and only moves past an active feed to release an
  // item that has waited too long, or that's one too many.
  claim every pub method {
    @watermark >= old @watermark
      and if @watermark > @unforced(old @watermark) {
        @limiter.is_past_overdue(@watermark, @backlog, @latest_tick)
          or @limiter.is_past_excess(@watermark, @backlog)
      }
  }

  // With no feed active, the combined watermark moves no further than just past an item that's
  // waiting.
  claim every pub method {
    if @watermark > old @watermark and every _, feed in @roster.feeds { not feed.is_active() } {
      any entry in @waiting() { entry.item.time + 1us == @watermark }
    }
  }

  // An idle feed may wake up. So while there's one, the combined watermark doesn't move on beyond
  // the items, which would make that feed's next ones late for nothing.
  claim every pub method {
    if @watermark > old @watermark and has_idle(@roster.feeds) {
      any entry in @waiting() { @watermark <= entry.item.time + 1us }
    }
  }

  // Nor does it lag. Either an active feed is holding it, or everything has been released and
  // any active feed is being kept waiting by an idle one.
  claim is_awaited(@roster.feeds, @watermark)
    or @front.past_newest <= @watermark and if has_active(@roster.feeds) { has_idle(@roster.feeds) }

  // No held item's wait has reached `max_wait`, and at most `max_held` items are held.
  claim @limiter.is_none_overdue(@watermark, @backlog, @latest_tick)
  claim not @limiter.is_too_many(@count_from(@watermark))

  // The items that a call releases beyond those that the feeds allow are counted as forced.
  claim every pub method {
    @forced() - (old self).forced()
      == @count_from(@unforced(old @watermark)) - @count_from(@watermark)
  }

  // Only `set_limits` changes the limits, and only that and `tick` start or forget a wait.
  claim every pub method except [set_limits] { @limiter.limits == old @limiter.limits }
  claim every pub method except [set_limits, tick] { @limiter.starts == old @limiter.starts }
  claim @limiter.is_in_step(@backlog, @watermark, @latest_tick)

  // A spell of overtaking starts when `max_wait` releases an item, and lasts for just as long as an
  // active feed is behind and there's a `max_wait`.
  claim if @is_overtaking() {
    @limiter.limits.max_wait is not none and is_trailed(@roster.feeds, @watermark)
  }
  claim every pub method {
    @is_overtaking()
      == (@limiter.limits.max_wait is not none
        and is_trailed(@roster.feeds, @watermark)
        and ((old self).is_overtaking()
          or not @limiter.is_none_overdue(@unforced(old @watermark), @backlog, @latest_tick)))
  }

  // No silence is being timed for a paused feed, so it has its whole timeout when it resumes.
  claim if @may_pause() { are_paused_heard(@roster.feeds, @watermark) }

  // No item is both late and too far ahead, since the watermarks don't outrun the front and a
  // standstill is never negative.
  claim @watermark <= @front.time() + 1us
  claim every _, feed in @roster.feeds { max(feed.watermark, feed.newest) <= @front.time() }
  claim if @front.still_since() is some(start) { start <= @latest_tick }

  // `past_newest` is just past the newest waiting item, unless that has been released already.
  claim every entry in @waiting() { entry.item.time < @front.past_newest }
  claim @front.past_newest <= @watermark
    or any entry in @waiting() { entry.item.time + 1us == @front.past_newest }

  // The shortcuts that the Pacer and the Roster keep are right for this combined watermark.
  claim is_floor_of(@pacer.floor, @roster.feeds, @watermark)
  claim (@pacer.pausing is :capped) == (@pacer.floor > @watermark)
  claim @roster.is_counted_by(@watermark)

  // Only `tick` sets a feed aside, or starts to time its silence.
  claim every pub method except [tick] {
    every id, feed in @roster.feeds {
      feed.activity is :heard
        or (old @roster.feeds).get(id) is some(was) and was.activity == feed.activity
    }
  }

  // Only `tick` moves the clock.
  claim every pub method except [tick] { @latest_tick == old @latest_tick }

  // Only `join` and `leave` change which feeds there are, and a feed keeps its options.
  claim every pub method except [join, leave] {
    (every id, _ in @roster.feeds { (old @roster.feeds).has(id) })
      and every id, was in old @roster.feeds {
        @roster.feeds.get(id) is some(feed) and feed.options == was.options
      }
  }

  // A feed's own watermark never goes backward either.
  claim every pub method {
    every id, was in old @roster.feeds {
      if @roster.feeds.get(id) is some(feed) { feed.watermark >= was.watermark }
    }
  }

  // Only `push` changes what's known of a feed's items.
  claim every pub method except [push] {
    every id, was in old @roster.feeds {
      if @roster.feeds.get(id) is some(feed) {
        feed.newest == was.newest
          and identical(feed.learner, was.learner)
          and feed.accepted == was.accepted
      }
    }
  }

  // Only `push` and `declare` move a feed's watermark.
  claim every pub method except [push, declare] {
    every id, was in old @roster.feeds {
      if @roster.feeds.get(id) is some(feed) { feed.watermark == was.watermark }
    }
  }

  // Only `push`, `declare` and `tick` change the front, so it outlasts a feed that leaves.
  claim every pub method except [push, declare, tick] { @front == old @front }

  // A call that's refused changes nothing.
  claim every pub method {
    if fails { identical(self, old self) }
  }

  // Only `push` and `next` change which items are waiting.
  claim every pub method except [push, next] {
    is_permutation(@waiting(), (old self).waiting())
      and @accepted_count() == (old self).accepted_count()
  }

pub fn Merger.new() -> Merger<Id, T> {
  claim result.waiting().size == 0 and result.accepted_count() == 0
  claim result.roster.feeds.size == 0 and result.watermark == beginning_of_time
  claim result.latest_tick == MonotonicTime.distant_past()
  claim result.front.time() == beginning_of_time and result.front.still_since() is none
  claim result.limiter.limits == Limits { max_wait: none, max_held: none } and result.forced() == 0

  Merger {
    roster: Roster.new(),
    backlog: backlog.Backlog.new(),
    watermark: beginning_of_time,
    pacer: Pacer.new(),
    front: Front.new(),
    latest_tick: MonotonicTime.distant_past(),
    limiter: Limiter.new(),
  }
}

// Adds a feed. The combined watermark stays where it is until this feed has passed it, so join all
// the feeds that you know of before you push anything.
pub fn Merger.join(edit self, id: Id, options: Options = Options {}) fails Refusal {
  claim if (old @roster.feeds).has(id) { fails :already_joined } else { succeeds }
  claim if succeeds {
    @roster.feeds.get(id) is some(feed)
      and feed.options == options
      and feed.watermark == beginning_of_time
      and feed.newest == beginning_of_time
      and (if feed.learner is some(learner) { learner.disorders.size == 0 })
      and feed.accepted.size == 0
      and feed.activity is :heard
  }

  claim @are_others_kept(id, old @roster.feeds) and @watermark == old @watermark

  if @roster.feeds.has(id) { fail :already_joined }
  @roster.add(id, options)

  @pacer.advance(edit @watermark, @roster.feeds, @front.past_newest, :joined)
  @pacer.settle_pauses(edit @roster, @watermark, :joined)
}

// Removes a feed that has ended. Its items still come out in their turn, and its id may join again.
pub fn Merger.leave(edit self, id: Id) fails Refusal {
  claim if (old @roster.feeds).has(id) { succeeds } else { fails :unknown_feed }
  claim not @roster.feeds.has(id) and @are_others_kept(id, old @roster.feeds)

  if not @roster.remove(id) { fail :unknown_feed }

  @pacer.advance(edit @watermark, @roster.feeds, @front.past_newest, :let_go)
  @pacer.settle_pauses(edit @roster, @watermark, :let_go)
}

// Takes in an item, or hands it back if its time is before the combined watermark, or further ahead
// than its feed's `max_jump` allows. A late item still counts toward its feed's learned lag. One
// that's too far ahead changes nothing, and may be pushed again later. One that's accepted
// can set off `max_held`, which may release it at once.
//
// This and `declare` are inline for speed.
pub inline fn Merger.push(edit self, id: Id, time: Moment, take value: T) -> Outcome<Id, T>
    fails Refusal {
  spec pushed = Item<Id, T> { feed: id, time, value: old value }
  spec arrival = (old self).accepted_count()

  // It's refused, or too far ahead, or late, or else accepted.
  claim if not (old @roster.feeds).has(id) {
    fails :unknown_feed
  } else if time == end_of_time {
    fails :time_out_of_range
  } else {
    succeeds
  }

  claim if succeeds and (old @roster.feeds).get(id) is some(was) {
    (result is :too_far(_)) == is_too_far(time, was, old @front, old @latest_tick)
      and (result is :late(_)) == (time < old @watermark)
  }

  // An item that's handed back is unchanged, and one that's too far ahead leaves no trace.
  claim if succeeds and result is :late(returned) | :too_far(returned) {
    identical(returned, pushed)
  }

  claim if succeeds and result is :too_far(_) { identical(self, old self) }

  // Only an item that's accepted joins the waiting ones, or moves the front.
  claim if succeeds and result is :accepted {
    is_permutation(@waiting(), (old self).waiting() + [Entry { item: pushed, arrival }])
      and @accepted_count() == arrival + 1
      and is_raised_to(time, @front, old @front)
  } else {
    is_permutation(@waiting(), (old self).waiting())
      and @accepted_count() == arrival
      and @front == old @front
  }

  // The sender takes in the item's time, and the other feeds are left alone.
  claim if succeeds and result is not :too_far(_) and (old @roster.feeds).get(id) is some(was) {
    @roster.feeds.get(id) is some(sender) and has_observed(sender, was, time, result is :accepted)
  }

  claim @are_others_kept(id, old @roster.feeds)

  // To look the feed up just once, an unknown one is otherwise left for `observe` to find.
  if time == end_of_time {
    fail if @roster.feeds.has(id) { :time_out_of_range } else { :unknown_feed }
  }

  item = Item<Id, T> { feed: id, time, value }
  if @roster.max_jump(id) is some(jump) and not @front.allows(time, jump, @latest_tick) {
    return :too_far(item)
  }

  change = @roster.observe(id, time, @watermark) else fail :unknown_feed
  outcome: Outcome<Id, T> = if time < @watermark {
    :late(item)
  } else {
    @backlog.add(item)
    @front.accept(time)
    :accepted
  }

  @pacer.advance(edit @watermark, @roster.feeds, @front.past_newest, change)

  // The feeds alone have moved it this far. The new item has no wait yet, so `max_wait` can't act.
  prove @watermark == max(old @watermark, allowed_by(@roster.feeds, @front.past_newest))
  prove @limiter.is_in_step(@backlog, @watermark, @latest_tick)
  prove @limiter.is_none_overdue(@watermark, @backlog, @latest_tick)
  spec unlimited = @backlog.entries()
  @limiter.enforce_max_held(edit @watermark, edit @backlog)

  // `max_held` adds no item, so the front is still past them all.
  proof backlog.stays_before(unlimited, @backlog.entries(), @front.past_newest)

  // Moving the combined watermark has paused no feed, so none has a silence to forget for that.
  proof pauses_nobody(@roster.feeds, old @watermark, @watermark)
  @pacer.settle_pauses(edit @roster, @watermark, change)
  outcome
}

// Says that nothing more is expected from a feed before `watermark`. This works under any Policy,
// so it's also a heartbeat. A feed's watermark never goes backward, so an earlier one is ignored.
// It's believed whatever the feed's `max_jump`, so it can give a starting time or confirm a jump.
pub inline fn Merger.declare(edit self, id: Id, watermark: Moment) fails Refusal {
  claim if (old @roster.feeds).has(id) { succeeds } else { fails :unknown_feed }
  claim if (old @roster.feeds).get(id) is some(was) {
    @roster.feeds.get(id) is some(sender)
      and sender.activity is :heard
      and sender.watermark == max(was.watermark, watermark)
  }

  claim if succeeds { is_raised_to(watermark, @front, old @front) }
  claim @are_others_kept(id, old @roster.feeds)

  change = @roster.declare(id, watermark, @watermark) else fail :unknown_feed
  @front.declare(watermark)

  @pacer.advance(edit @watermark, @roster.feeds, @front.past_newest, change)
  @pacer.settle_pauses(edit @roster, @watermark, change)
}

// Sets aside each feed that has been silent for its `idle_after`, until it next pushes or declares.
// Call this regularly, since a silence is timed from the first tick after the feed was last heard.
// Ticks also time the standstill that's added to a `max_jump`, and the waits that `max_wait`
// limits. A tick whose time is before an earlier tick's is ignored.
pub fn Merger.tick(edit self, now: MonotonicTime) {
  claim @latest_tick == max(old @latest_tick, now)
  claim if now >= old @latest_tick {
    @front.time() == (old @front).time()
      and @front.still_since() == ((old @front).still_since() else now)
  }

  // Only `max_wait` can force an item out here.
  claim @forced() == (old self).forced() or @is_overtaking()

  // It starts the wait of each item that has none, if there's a `max_wait`.
  claim if now >= old @latest_tick {
    @limiter.has_started_waits(old @limiter.starts, @accepted_count(), now)
  }

  claim if now < old @latest_tick {
    identical(self, old self)
  } else {
    every id, was in old @roster.feeds {
      @roster.feeds.get(id) is some(feed) and match was.activity {
        :heard => if (old self).should_pause(was) or @should_pause(was) {
          feed.activity is :heard
        } else {
          feed.activity == :silent_since(now)
        }
        :silent_since(start) => if was.options.idle_after is some(timeout)
            and now - start >= timeout {
          feed.activity is :idle
        } else if @should_pause(was) {
          feed.activity is :heard
        } else {
          feed.activity == was.activity
        }
        :idle => feed.activity is :idle
      }
    }
  }

  // To time a silence from a stale reading would count time during which the feed was still heard.
  if now < @latest_tick { return }
  @latest_tick = now
  @front.tick(now)

  @roster.time_silences(now, @watermark, may_pause: @pacer.pausing is :usual)

  @pacer.advance(edit @watermark, @roster.feeds, @front.past_newest, :let_go)
  max_wait = @limiter.tick(edit @watermark, edit @backlog, @front.past_newest, now)

  // No more items are held than before, so `max_held` has nothing to do.
  prove @backlog.count_from(old @watermark) == (old @backlog).count_from(old @watermark)
  prove @backlog.count_from(@watermark) <= @backlog.count_from(old @watermark)

  // Moving the combined watermark has paused no feed, so none has a silence to forget for that.
  proof pauses_nobody(@roster.feeds, old @watermark, @watermark)
  @pacer.settle_pauses(edit @roster, @watermark, :let_go, max_wait)

  // The Pacer's word on pausing is the rule's, both before the call and after it.
  prove if has_active(old @roster.feeds) {
    (old self).may_pause() == (old @pacer.pausing is :usual)
  }

  prove if has_active(@roster.feeds) { @may_pause() == (@pacer.pausing is :usual) }
}

// Replaces both limits, which take effect at once. Loosening one takes nothing back. Changing
// `max_wait` keeps the waits so far, and removing it forgets them.
pub fn Merger.set_limits(edit self, limits: Limits) {
  claim @limiter.limits == limits and every id: Id {
    is_kept(@roster.feeds.get(id), (old @roster.feeds).get(id), @watermark, @may_pause())
  }

  claim @limiter.starts == if limits.max_wait is none { [] } else { old @limiter.starts }

  @limiter.set(limits)

  max_wait = @limiter.enforce_max_wait(edit @watermark, edit @backlog, @latest_tick)
  @limiter.enforce_max_held(edit @watermark, edit @backlog)
  @pacer.settle_pauses(edit @roster, @watermark, :nothing, max_wait)
}

// Removes and returns the next released item, or returns none if no more are released yet.
pub fn Merger.next(edit self) -> Item<Id, T>? {
  spec before = (old self).waiting()

  claim (result is none) == every entry in before { entry.item.time >= @watermark }
  claim if result is some(item) {
    before.size > 0
      and identical(item, before[0].item)
      and item.time < @watermark
      and is_permutation(@waiting() + [before[0]], before)
      and every entry in before { backlog.are_in_order(before[0], entry) }
  } else {
    identical(@waiting(), before)
  }

  claim @watermark == old @watermark and @accepted_count() == (old self).accepted_count()
  claim identical(@roster.feeds, old @roster.feeds)

  first = @backlog.take_before(@watermark)
  spec taken = if first is none { [] } else { [before[0]] }
  proof limiter.stays_in_step(@limiter, old @backlog, @backlog, taken, @watermark)
  first
}

// How many items have been accepted and not yet taken by `next`.
pub fn Merger.size(self) -> Size {
  claim result == @waiting().size

  @backlog.size()
}

// How many items a limit has released since the merge began.
pub fn Merger.forced(self) -> Int { @limiter.forced }

// Returns the feeds that have joined and not left, in the feed order.
pub fn Merger.feed_ids(self) -> List<Id> {
  claim result.is_sorted() and is_permutation(result, @roster.feeds.keys())

  @roster.feeds.keys().sorted()
}

// Returns none if the feed hasn't joined, or has left.
pub fn Merger.status(self, id: Id) -> Status? {
  claim (result is none) == not @roster.feeds.has(id)
  claim if result is some(status) and @roster.feeds.get(id) is some(feed) {
    (status.state is :paused) == @should_pause(feed)
      and (status.state is :idle) == (feed.activity is :idle)
      and status.watermark == feed.watermark
      and match feed.options.watermark {
        :declared => status.lag is none
        :fixed_lag(fixed) => status.lag == fixed
        :learned(_) => feed.learner is some(learner) and status.lag == learner.lag()
      }
  }

  (try @roster.feeds.get(id)).status(@is_paused(id))
}

// Whether you should stop reading a feed for now, because it's more than its `max_lead` ahead, or
// it's ahead with more than its `pause_above` of items held. Items that were already on their way
// can still be pushed. No feed is paused while every active one is ahead, or from when `max_wait`
// releases an item until no active feed is behind or that limit is removed.
pub fn Merger.is_paused(self, id: Id) -> Bool {
  claim result == (@roster.feeds.get(id) is some(asked) and @should_pause(asked))

  // No feed is told to wait while the combined watermark is waiting for it.
  claim if result {
    @roster.feeds.get(id) is some(asked) and asked.watermark > @watermark
  }

  @pacer.pausing is :usual and @roster.has_reason_to_pause(id, @watermark)
}

// Names the feed that's holding things up, which is the active one with the lowest watermark, or
// the first of those in the feed order. Returns none if no feed is active.
pub fn Merger.holdup(self) -> Id? {
  claim (result is none) == every _, feed in @roster.feeds { not feed.is_active() }
  claim if result is some(named) {
    @roster.feeds.get(named) is some(holder)
      and holder.is_active()
      and (holder.watermark <= @watermark or @count_from(@watermark) == 0)
      and every id, feed in @roster.feeds {
        if feed.is_active() { (holder.watermark, named) <= (feed.watermark, id) }
      }
  }

  // The merge never waits for a feed that it has told to wait.
  claim if result is some(named) { not @is_paused(named) }

  lowest = try survey(@roster.feeds).lowest
  @roster.feeds
    .filter_map((id, feed) => if feed.is_active() and feed.watermark == lowest { id } else { none })
    .min()
}
