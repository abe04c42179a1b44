// The quantities that the other parts share.

pub type Span = Duration where it >= 0s
pub type Count = Int where it >= 0

// The earliest Moment. Nothing can come before it, so as a watermark it promises nothing.
pub const beginning_of_time = Moment.epoch() - (1 << 59) * 1us

// The latest Moment. No watermark can pass it, so an item with this time could never be released.
pub const end_of_time = Moment.epoch() + (1 << 59) * 1us

// How many of the items with these times haven't been released.
pub spec fn count_held(times: [Moment], combined: Moment) -> Int {
  times.count(time => time >= combined)
}
