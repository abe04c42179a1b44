// What's known about one feed.

import ./lag { Learner, Learning, Span }

// The earliest Moment. Nothing can come before it, so as a watermark it promises nothing.
pub const beginning_of_time = Moment.epoch() - (1 << 59) * 1us

// Where a feed's watermark comes from. A `declared` one only moves when you declare it. The others
// also trail the feed's newest item, by a lag that you give or one that's learned.
pub type Policy = declared | fixed_lag(Span) | learned(Learning)

pub data Options { watermark: Policy = :declared }

pub type Feed {
  pub readonly watermark: Moment = beginning_of_time,
  newest: Moment = beginning_of_time,
  // This is none if the watermark is only declared.
  learner: Learner?,
}

pub fn Feed.new(options: Options) -> Feed {
  learner: Learner? = match options.watermark {
    :declared => none
    :fixed_lag(lag) => Learner.new(Learning { at_least: lag, at_most: lag })
    :learned(learning) => Learner.new(learning)
  }

  Feed { learner }
}

pub fn Feed.declare(edit self, watermark: Moment) { @watermark = max(@watermark, watermark) }

// Notes the time of an item that the feed sent.
pub fn Feed.observe(edit self, time: Moment) {
  @newest = max(@newest, time)
  if edit @learner is some(learner) {
    learner.observe(@newest - time)
    @watermark = max(@watermark, @newest - learner.lag())
  }
}
