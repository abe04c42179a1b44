// The feeds that have joined and not left. Only this module changes what's known about them.

import ./basics { Span }
import ./feed { Feed, Options }
import ./rules {
  are_others_same, are_paused_heard, calls_for_pause, has_observed, is_kept, is_past_its_count,
  stand_alike,
}
import ./tally { Tally }

// What a call has done to the feeds. Only `let_go` can move the lowest active watermark past the
// combined one, so the other cases spare most calls from looking at every feed.
pub type Change =
  // Nothing, or only a feed that was already ahead has been heard from. It held nothing back.
  | nothing
  // A feed has joined. It holds the combined watermark where it is.
  | joined
  // A feed has been heard from and isn't ahead. It does the same, but it may have drawn level.
  | still_awaited
  // A feed that held it back may have got ahead, left or been set aside.
  | let_go

table change_by_sender(was_ahead: Bool, is_ahead: Bool) -> Change {
  true  | _     => :nothing
  false | false => :still_awaited
  false | true  => :let_go
}

// A feed's `max_jump` and its Tally are kept beside it for speed. Inside Feed, they made a pass
// over 20,000 feeds about 15% slower, even with the Tally in a Box. A merge that doesn't use one
// of the maps never looks there, since even a lookup in an empty Map would slow it.
pub type Roster<Id: Key + Copy + Owned> {
  pub readonly feeds: Map<Id, Feed> = Map(),
  max_jumps: Map<Id, Span> = Map(),
  tallies: Map<Id, Tally> = Map(),
}
  claim every id, feed in @feeds { @max_jumps.get(id) == feed.options.max_jump }
  claim every id, _ in @max_jumps { @feeds.has(id) }
  claim every id, feed in @feeds { is_tally_of(@tallies.get(id), feed) }
  claim every id, _ in @tallies { @feeds.has(id) }

pub fn Roster.new() -> Roster<Id> { Roster {} }

pub fn Roster.add(edit self, id: Id, options: Options) {
  proved require not @feeds.has(id)

  @feeds[id] = Feed.new(options)
  if options.max_jump is some(jump) { @max_jumps[id] = jump }
  if options.pause_above is some(count) { @tallies[id] = Tally.new(count) }
}

// Returns false if there's no such feed.
pub fn Roster.remove(edit self, id: Id) -> Bool {
  if @feeds.swap_remove(id) is none { return false }
  _ = @max_jumps.swap_remove(id)
  _ = @tallies.swap_remove(id)
  true
}

pub inline fn Roster.max_jump(self, id: Id) -> Span? {
  claim result == @feeds.get(id)?.options.max_jump

  if @max_jumps.is_empty() { none } else { @max_jumps.get(id) }
}

// Notes an item that a feed sent, which is accepted unless it's late. Returns none if there's no
// such feed.
pub inline fn Roster.observe(edit self, id: Id, time: Moment, combined: Moment) -> Change? {
  proved require @is_counted_by(combined)
  claim @is_counted_by(combined) and are_others_same(@feeds, old @feeds, id)
  claim if (old @feeds).get(id) is some(was) {
    @feeds.get(id) is some(sender)
      and has_observed(sender, was, time, time >= combined)
      and result == change_by_sender(was.is_ahead_of(combined), sender.is_ahead_of(combined))
  } else {
    result is none and identical(self, old self)
  }

  edit feed = @feeds.get(id) else return none
  was_ahead = feed.is_ahead_of(combined)
  feed.observe(time)
  change = change_by_sender(was_ahead, feed.watermark > combined)
  if time >= combined {
    feed.accept(time)
    if not @tallies.is_empty() and edit @tallies.get(id) is some(tally) {
      tally.add(time, combined)
    }
  }

  change
}

// Raises a feed's watermark. Returns none if there's no such feed.
pub inline fn Roster.declare(edit self, id: Id, watermark: Moment, combined: Moment) -> Change? {
  edit feed = @feeds.get(id) else return none
  was_ahead = feed.is_ahead_of(combined)
  feed.declare(watermark)
  change_by_sender(was_ahead, feed.watermark > combined)
}

// Whether the usual rule pauses a feed. It's up to the Pacer whether that rule applies.
pub fn Roster.has_reason_to_pause(self, id: Id, combined: Moment) -> Bool {
  proved require @is_counted_by(combined)
  claim result == (@feeds.get(id) is some(asked) and calls_for_pause(asked, combined))

  @feeds.get(id) is some(feed)
    and feed.has_reason_to_pause(combined, has_too_many(@tallies, id, combined))
}

// Gives a tick to every feed that isn't paused. A paused feed is silent because it was asked to be,
// so that time isn't held against it.
pub fn Roster.time_silences(edit self, now: MonotonicTime, combined: Moment, may_pause: Bool) {
  proved require @is_counted_by(combined)
  claim identical(@tallies, old @tallies) and every id, _ in @feeds { (old @feeds).has(id) }
  claim every id, was in old @feeds {
    @feeds.get(id) is some(feed)
      and feed.is_ticked(was, now, may_pause and calls_for_pause(was, combined))
  }

  // There are three loops for speed. Looking for tallies that aren't there slows a tick by 40%.
  if not may_pause {
    for _, edit feed in @feeds { feed.tick(now) }
  } else if @tallies.is_empty() {
    for _, edit feed in @feeds {
      if not feed.has_reason_to_pause(combined, has_too_many: false) { feed.tick(now) }
    }
  } else {
    for id, edit feed in @feeds {
      // A user's release proves this again for their own types, and some need these two steps.
      spec was = feed
      prove has_too_many(@tallies, id, combined) == is_past_its_count(feed, combined)
      if not feed.has_reason_to_pause(combined, has_too_many(@tallies, id, combined)) {
        feed.tick(now)
      }

      // The Tally agrees with the rule, so the feed was ticked unless the rule pauses it.
      prove feed.is_ticked(was, now, calls_for_pause(was, combined))
    }
  }
}

// Stops timing the silence of each feed that the usual rule pauses.
pub fn Roster.forget_paused_silences(edit self, combined: Moment) {
  proved require @is_counted_by(combined)
  claim identical(@tallies, old @tallies)
  claim every id: Id {
    is_kept(@feeds.get(id), (old @feeds).get(id), combined, true)
  }

  claim stand_alike(@feeds, old @feeds, combined) and are_paused_heard(@feeds, combined)

  for id, edit feed in @feeds {
    spec was = feed
    prove has_too_many(@tallies, id, combined) == is_past_its_count(feed, combined)
    if feed.has_reason_to_pause(combined, has_too_many(@tallies, id, combined)) {
      feed.forget_silence()
    }

    prove feed.is_kept(was, calls_for_pause(was, combined))
  }

  prove every id, was in old @feeds {
    @feeds.get(id) is some(feed) and feed.is_kept(was, calls_for_pause(was, combined))
  }
}

// Whether more than its `pause_above` of a feed's items are held.
fn has_too_many<Id: Key>(tallies: Map<Id, Tally>, id: Id, combined: Moment) -> Bool {
  not tallies.is_empty() and tallies.get(id) is some(tally) and tally.is_over(combined)
}

// A Tally forgets released items, so it can't be asked about an earlier combined watermark.
pub spec fn Roster.is_counted_by(self, combined: Moment) -> Bool {
  every _, tally in @tallies { tally.last_combined <= combined }
}

// Whether a feed has a Tally of its accepted items, or else has no `pause_above`.
spec fn is_tally_of(found: Tally?, feed: Feed) -> Bool {
  tally = found else return feed.options.pause_above is none
  feed.options.pause_above == tally.pause_above and tally.times == feed.accepted
}
