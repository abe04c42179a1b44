// What's known about one feed.

// The earliest Moment. Nothing can come before it, so as a watermark it promises nothing.
pub const beginning_of_time = Moment.epoch() - (1 << 59) * 1us

pub type Feed { pub readonly watermark: Moment }

pub fn Feed.new() -> Feed { Feed { watermark: beginning_of_time } }

pub fn Feed.declare(edit self, watermark: Moment) { @watermark = max(@watermark, watermark) }
