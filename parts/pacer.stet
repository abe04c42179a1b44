// Keeps the combined watermark, and the pauses, in step with the feeds.
//
// A call finishes in three steps: `advance` if it has touched a feed, then any limit that it can
// set off, and then `settle_pauses`. It says what it did with a Change, and what that calls for is
// decided here. The steps aren't one method of Merger, since its claims would have to hold on the
// way in.
//
// Usually there's nothing to do. So each step is an inline test, with the work in a function of its
// own, which keeps a push small enough for its caller's loop to be optimized.

import ./basics { beginning_of_time }
import ./feed { Feed }
import ./limiter { WaitEffect }
import ./roster { Change, Roster }
import ./rules {
  allowed_by, are_paused_heard, has_active, has_idle, is_awaited, is_kept, is_trailed, stand_alike,
}
import ./survey { Survey, survey }

// Whether feeds are paused by the usual rules, or else why none is.
pub type Pausing =
  | usual
  // Every active feed is past the combined watermark, which an idle one keeps from following them.
  | capped
  // `max_wait` has released an item, and some active feed has been behind ever since.
  | overtaking

pub type Pacer<Id: Key + Copy + Owned> {
  pub readonly pausing: Pausing = :usual,
  // These two save looking at every feed. The straggler is the one that was last found furthest
  // behind the combined watermark.
  straggler: Id? = none,
  // The floor is past the combined watermark exactly when every active feed is, and then they've
  // all reached it.
  pub readonly floor: Moment = beginning_of_time,
}

pub fn Pacer.new() -> Pacer<Id> { Pacer {} }

// Moves the combined watermark as far as the active feeds allow. If there are none, or any feed is
// idle, it moves no further than `past_newest`, which is far enough to release every item.
pub inline fn Pacer.advance(
  edit self,
  edit watermark: Moment,
  all: Map<Id, Feed>,
  past_newest: Moment,
  change: Change,
) {
  proved require if change is :joined | :still_awaited { is_awaited(all, watermark) }
  proved require if change is :nothing {
    is_floor_of(@floor, all, watermark) and (has_active(all) or past_newest <= watermark)
  }

  claim watermark == max(old watermark, allowed_by(all, past_newest))
  claim is_floor_of(@floor, all, watermark) and @pausing == old @pausing

  // If an active feed was holding the combined watermark, one still is.
  if change is not :let_go and @floor <= watermark { return }

  // If only an idle feed is keeping it back, it follows the newest item as far as the floor.
  if change is :nothing and past_newest < @floor {
    watermark = max(watermark, past_newest)
    return
  }

  // The floor is now out of date. Nothing moves if a feed has joined, or is still awaited.
  @floor = beginning_of_time
  if change is :nothing | :let_go { @follow_slowest(edit watermark, all, past_newest) }
}

fn Pacer.follow_slowest(
  edit self,
  edit watermark: Moment,
  all: Map<Id, Feed>,
  past_newest: Moment,
) {
  found = @survey_unless_behind(all, watermark) else return
  lowest = found.lowest else {
    watermark = max(watermark, past_newest)
    return
  }

  @floor = lowest
  watermark = max(watermark, if found.has_idle { min(lowest, past_newest) } else { lowest })
}

// Works out which exception to pausing applies, if any.
pub inline fn Pacer.settle_pauses(
  edit self,
  edit roster: Roster<Id>,
  combined: Moment,
  change: Change,
  max_wait: WaitEffect = :nothing,
) {
  spec is_in_spell = max_wait is :released or max_wait is :nothing and old @pausing is :overtaking

  proved require roster.is_counted_by(combined)
  proved require is_floor_of(@floor, roster.feeds, combined)
  proved require if @pausing is :usual { are_paused_heard(roster.feeds, combined) }
  proved require if max_wait is :released
      or @pausing is :overtaking and change is :nothing | :joined {
    is_trailed(roster.feeds, combined)
  }

  claim (@pausing is :overtaking) == (is_in_spell and is_trailed(roster.feeds, combined))
  claim (@pausing is :capped) == (@floor > combined) and @floor == old @floor
  claim if @pausing is :usual { are_paused_heard(roster.feeds, combined) }
  claim every id: Id {
    is_kept(roster.feeds.get(id), (old roster.feeds).get(id), combined, @pausing is :usual)
  }

  claim stand_alike(roster.feeds, old roster.feeds, combined) and roster.is_counted_by(combined)

  is_unchanged = match @pausing {
    :usual => @floor <= combined and max_wait is not :released
    :capped => @floor > combined
    :overtaking => change is :nothing | :joined and max_wait is not :off
  }

  if not is_unchanged { @revise_pausing(edit roster, combined, max_wait) }
}

fn Pacer.revise_pausing(
  edit self,
  edit roster: Roster<Id>,
  combined: Moment,
  max_wait: WaitEffect,
) {
  proved require roster.is_counted_by(combined)

  was_usual = @pausing is :usual
  is_overtaking = match max_wait {
    :released => true
    :off => false
    :nothing => @pausing is :overtaking and @survey_unless_behind(roster.feeds, combined) is none
  }

  @pausing = if is_overtaking { :overtaking } else if @floor > combined { :capped } else { :usual }

  // When an exception ends, a feed can be paused while its silence is being timed. That's
  // forgotten, so that it later has its whole timeout.
  if not was_usual and @pausing is :usual { roster.forget_paused_silences(combined) }
}

// Returns none if an active feed is behind the combined watermark. A limit can overtake a feed
// between its pushes, and then each of them lets go again, so the straggler is asked first.
inline fn Pacer.survey_unless_behind(edit self, all: Map<Id, Feed>, combined: Moment) -> Survey? {
  claim (result is none) == is_trailed(all, combined)
  claim if result is some(found) { found == survey(all) }
  claim @floor == old @floor and @pausing == old @pausing

  if @straggler is some(id) {
    if all.get(id) is some(feed) and feed.is_behind(combined) { return none }
    @straggler = none
  }

  found = survey(all)
  if found.lowest is some(lowest) and lowest < combined {
    @straggler = active_feed_at(all, lowest)
    return none
  }

  found
}

fn active_feed_at<Id: Key + Copy + Owned>(all: Map<Id, Feed>, watermark: Moment) -> Id? {
  for id, feed in all {
    if feed.is_active() and feed.watermark == watermark { return id }
  }

  none
}

// Whether a floor is what the comment on that field says.
pub spec fn is_floor_of<Id: Key>(floor: Moment, all: Map<Id, Feed>, combined: Moment) -> Bool {
  if floor > combined {
    (every _, feed in all { not feed.is_active() or feed.watermark >= floor })
      and has_active(all)
      and has_idle(all)
  } else {
    is_awaited(all, combined) or not has_active(all)
  }
}
