// The terms in which Merger's claims, and the laws in proved.stet, speak of a merge. None of this
// is built into a program.

part of feedmerge

// An item, and how many were accepted before it.
pub type Entry<Id: Ordered + Owned, T: Owned> = backlog.Entry<Id, T>

// The items that have been accepted and not yet taken.
pub spec fn Merger.waiting(self) -> [Entry<Id, T>] { @backlog.entries() }

pub spec fn Merger.accepted_count(self) -> Int { @backlog.arrivals }

// What's known about each feed that has joined and not left.
internal spec fn Merger.members(self) -> Map<Id, Feed> { @roster.feeds }

internal spec fn Merger.clock(self) -> MonotonicTime { @latest_tick }

internal spec fn Merger.current_front(self) -> Front { @front }

internal spec fn Merger.limits(self) -> Limits { @limiter.limits }

// When each item's wait started, in the order they were accepted.
internal spec fn Merger.wait_starts(self) -> [MonotonicTime] { @limiter.starts }

// How many waiting items have this time or a later one.
spec fn Merger.count_from(self, time: Moment) -> Int { @backlog.count_from(time) }

// Where a combined watermark would go if there were no limits.
spec fn Merger.unforced(self, before: Moment) -> Moment {
  max(before, allowed_by(@roster.feeds, @front.past_newest))
}

internal spec fn Merger.is_overtaking(self) -> Bool { @pacer.pausing is :overtaking }

// Whether neither exception to pausing applies.
internal spec fn Merger.may_pause(self) -> Bool {
  is_awaited(@roster.feeds, @watermark) and not @is_overtaking()
}

internal spec fn Merger.should_pause(self, feed: Feed) -> Bool {
  @may_pause() and calls_for_pause(feed, @watermark)
}

spec fn Merger.are_others_kept(self, id: Id, before: Map<Id, Feed>) -> Bool {
  every other: Id {
    other == id or is_kept(@roster.feeds.get(other), before.get(other), @watermark, @may_pause())
  }
}
