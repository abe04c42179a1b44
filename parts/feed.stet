// What's known about one feed.

import ./basics { Count, Span, beginning_of_time }
import ./lag { Learner, Learning }

// Where a feed's watermark comes from. A `declared` one only moves when you declare it. The others
// also trail the feed's newest item, by a lag that you give or one that's learned.
pub type Policy = declared | fixed_lag(Span) | learned(Learning)

pub data Options {
  watermark: Policy = :declared,
  // How long the feed may be silent before it's set aside. With none, it's waited for forever.
  idle_after: Span? = none,
  // How far the feed's watermark may run ahead of the combined one before the feed is paused. With
  // none, it may run any distance ahead.
  max_lead: Span? = none,
  // How far an item may be past the latest time that any feed has had accepted or has declared, on
  // top of how long that time has stood still. With none, every item's time is believed.
  max_jump: Span? = none,
  // How many of the feed's own items may be held before it's paused. This only pauses a feed whose
  // watermark is past the combined one, since the merge is waiting for any other. With none, any
  // number may be held.
  pause_above: Count? = none,
}

// A `paused` feed is too far ahead or has too many items held, and shouldn't be read for now. An
// `idle` one has been set aside, and should still be read, so that it can wake up.
pub type State = running | paused | idle

// `lag` is how far the watermark is being kept behind new items, or none if it's only declared.
pub data Status { state: State, watermark: Moment, lag: Duration? }

// A silence is timed from the first tick that finds it, so it's never overestimated.
pub type Activity = heard | silent_since(MonotonicTime) | idle

pub type Feed {
  // The options exactly as the caller gave them, for claims to be stated in. This takes no memory.
  pub readonly options: ProofOnly<Options>,
  pub readonly watermark: Moment = beginning_of_time,
  pub readonly newest: Moment = beginning_of_time,
  // This is none if the watermark is only declared.
  pub readonly learner: Learner?,
  idle_after: Span?,
  max_lead: Span?,
  pub readonly activity: Activity = :heard,
  // The time of each item that has been accepted since it joined. This too is only for claims.
  pub readonly accepted: ProofOnly<List<Moment>> = proof_only([]),
}
  claim @idle_after == @options.idle_after and @max_lead == @options.max_lead
  claim match @options.watermark {
    :declared => @learner is none
    :fixed_lag(lag) => @learner is some(learner)
      and learner.learning.at_least == lag
      and learner.learning.at_most == lag
    :learned(learning) => @learner is some(learner) and learner.learning == learning
  }

pub fn Feed.new(options: Options) -> Feed {
  learner: Learner? = match options.watermark {
    :declared => none
    :fixed_lag(lag) => Learner.new(Learning { at_least: lag, at_most: lag })
    :learned(learning) => Learner.new(learning)
  }

  Feed {
    options: proof_only(options),
    learner,
    idle_after: options.idle_after,
    max_lead: options.max_lead,
  }
}

pub fn Feed.is_active(self) -> Bool {
  claim result == (@activity is :heard | :silent_since(_))

  @activity is not :idle
}

// Whether the feed is active and past the combined watermark, so that it holds nothing back.
pub fn Feed.is_ahead_of(self, combined: Moment) -> Bool { @is_active() and @watermark > combined }

pub fn Feed.is_behind(self, combined: Moment) -> Bool { @is_active() and @watermark < combined }

// The usual rule for pausing, which knows neither exception. A feed that isn't ahead is never
// paused, even with too many items held, since they can't be released until it sends more.
pub fn Feed.has_reason_to_pause(self, combined: Moment, has_too_many: Bool) -> Bool {
  if has_too_many { return @is_ahead_of(combined) }
  @is_active() and @max_lead is some(lead) and @watermark - combined > lead
}

pub fn Feed.status(self, is_paused: Bool) -> Status {
  state: State = if is_paused { :paused } else if @is_active() { :running } else { :idle }

  Status { state, watermark: @watermark, lag: @learner.map(learner => learner.lag()) }
}

pub fn Feed.declare(edit self, watermark: Moment) {
  @activity = :heard
  @watermark = max(@watermark, watermark)
}

// Notes the time of an item that the feed sent.
pub fn Feed.observe(edit self, time: Moment) {
  @activity = :heard
  @newest = max(@newest, time)
  if edit @learner is some(learner) {
    learner.observe(@newest - time)
    @watermark = max(@watermark, @newest - learner.lag())
  }
}

pub fn Feed.accept(edit self, time: Moment) { @accepted = proof_only(@accepted + [time]) }

pub fn Feed.forget_silence(edit self) { @activity = :heard }

pub fn Feed.tick(edit self, now: MonotonicTime) {
  match @activity {
    :heard => @activity = :silent_since(now)
    :silent_since(start) => if @idle_after is some(timeout) and now - start >= timeout {
      @activity = :idle
    }
    :idle => {}
  }
}

// Whether a tick has timed the feed's silence, unless it was paused, and changed nothing else.
pub spec fn Feed.is_ticked(self, was: Feed, now: MonotonicTime, was_paused: Bool) -> Bool {
  activity: Activity = match was.activity {
    _ if was_paused => was.activity
    :heard => :silent_since(now)
    :silent_since(start) if was.options.idle_after is some(timeout) and now - start >= timeout =>
      :idle
    else => was.activity
  }

  identical(self, Feed { ..was, activity })
}

// Whether nothing has changed, except that a feed that's now paused has no silence.
pub spec fn Feed.is_kept(self, was: Feed, is_paused: Bool) -> Bool {
  identical(self, Feed { ..was, activity: if is_paused { :heard } else { was.activity } })
}
