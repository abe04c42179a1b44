// The rules about feeds, for claims to be stated in. They're written from the options that the
// caller gave, and are kept apart from the code that they check, however alike the two look.

import ./basics { beginning_of_time, count_held }
import ./feed { Feed }
import ./front { Front }
import ./survey { survey }

// How far the feeds let the combined watermark go.
pub spec fn allowed_by<Id: Key>(all: Map<Id, Feed>, past_newest: Moment) -> Moment {
  lowest = survey(all).lowest else return past_newest
  if has_idle(all) { min(lowest, past_newest) } else { lowest }
}

// The rule for jumps, in terms of the option that the caller gave. Its sum is exact, not clamped.
pub spec fn is_too_far(time: Moment, feed: Feed, front: Front, clock: MonotonicTime) -> Bool {
  standstill = clock - (front.still_since() else clock)
  front.time() != beginning_of_time
    and feed.options.max_jump is some(jump)
    and time.micros() > front.time().micros() + jump.micros() + standstill.micros()
}

// Whether the front has taken in a time. Only one that moves it ends its standstill.
pub spec fn is_raised_to(time: Moment, now: Front, before: Front) -> Bool {
  now.time() == max(before.time(), time)
    and now.still_since() == if time > before.time() { none } else { before.still_since() }
}

pub spec fn has_active<Id: Key>(all: Map<Id, Feed>) -> Bool {
  any _, feed in all { feed.is_active() }
}

pub spec fn has_idle<Id: Key>(all: Map<Id, Feed>) -> Bool {
  any _, feed in all { not feed.is_active() }
}

// Whether an active feed has yet to get past the combined watermark.
pub spec fn is_awaited<Id: Key>(all: Map<Id, Feed>, combined: Moment) -> Bool {
  any _, feed in all { feed.is_active() and feed.watermark <= combined }
}

// Whether an active feed is behind the combined watermark. One that's level with it isn't.
pub spec fn is_trailed<Id: Key>(all: Map<Id, Feed>, combined: Moment) -> Bool {
  any _, feed in all { feed.is_active() and feed.watermark < combined }
}

// Whether two sets of feeds hold the combined watermark back in just the same way.
pub spec fn stand_alike<Id: Key>(a: Map<Id, Feed>, b: Map<Id, Feed>, combined: Moment) -> Bool {
  survey(a).lowest == survey(b).lowest
    and has_idle(a) == has_idle(b)
    and is_awaited(a, combined) == is_awaited(b, combined)
    and is_trailed(a, combined) == is_trailed(b, combined)
}

// The usual rule for pausing, in terms of the options that the caller gave.
pub spec fn calls_for_pause(feed: Feed, combined: Moment) -> Bool {
  feed.activity is not :idle
    and (is_past_its_lead(feed, combined)
      or feed.watermark > combined and is_past_its_count(feed, combined))
}

// Whether no silence is being timed for any feed that the usual rule pauses.
pub spec fn are_paused_heard<Id: Key>(all: Map<Id, Feed>, combined: Moment) -> Bool {
  every _, feed in all {
    if calls_for_pause(feed, combined) { feed.activity is :heard }
  }
}

// Its sum is exact, not clamped.
spec fn is_past_its_lead(feed: Feed, combined: Moment) -> Bool {
  feed.options.max_lead is some(lead)
    and feed.watermark.micros() > combined.micros() + lead.micros()
}

pub spec fn is_past_its_count(feed: Feed, combined: Moment) -> Bool {
  feed.options.pause_above is some(count) and count_held(feed.accepted, combined) > count
}

// Moving the combined watermark forward can only resume feeds.
pub proof fn pauses_nobody<Id: Key>(all: Map<Id, Feed>, from: Moment, to: Moment) {
  require from <= to
  claim every _, feed in all {
    if calls_for_pause(feed, to) { calls_for_pause(feed, from) }
  }
}

// Whether a feed hasn't come or gone, and is just as it was, except that a pause ends its silence.
pub spec fn is_kept(now: Feed?, before: Feed?, combined: Moment, may_pause: Bool) -> Bool {
  was = before else return now is none
  now is some(feed) and feed.is_kept(was, may_pause and calls_for_pause(was, combined))
}

// Whether every feed but one is just as it was, and none has come or gone.
pub spec fn are_others_same<Id: Key>(all: Map<Id, Feed>, before: Map<Id, Feed>, id: Id) -> Bool {
  every other: Id { other == id or identical(all.get(other), before.get(other)) }
}

// Whether a feed has been heard from, and has taken in an item's time.
pub spec fn has_observed(sender: Feed, was: Feed, time: Moment, is_accepted: Bool) -> Bool {
  // Its watermark rises to its newest item less its lag, and no further.
  has_raised_watermark = match was.options.watermark {
    :declared => sender.watermark == was.watermark
    :fixed_lag(fixed) => sender.watermark == max(was.watermark, sender.newest - fixed)
    :learned(learning) => sender.learner is some(learner)
      and learner.learning == learning
      and sender.watermark == max(was.watermark, sender.newest - learner.lag())
  }

  // The lag is learned from how far each item is behind its feed's newest.
  has_learned = if was.learner is some(before) {
    sender.learner is some(learner)
      and learner.disorders == before.disorders + [max(was.newest - time, 0s)]
  } else {
    true
  }

  // Only an item that's accepted counts toward `pause_above`.
  has_counted = sender.accepted == if is_accepted { was.accepted + [time] } else { was.accepted }

  sender.activity is :heard
    and sender.options == was.options
    and sender.newest == max(was.newest, time)
    and has_raised_watermark
    and has_learned
    and has_counted
}
