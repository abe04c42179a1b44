// Tells whether more than `pause_above` of one feed's items are held.

import ./basics { Count, beginning_of_time, count_held }

// Items are released in time order, so too many are held exactly when the newest `pause_above + 1`
// all are. A Tally keeps just their times, and needn't be told when an item is released.
pub type Tally {
  pub readonly pause_above: Count,
  newest: Heap<Moment> = Heap(),
  // Every time that was added, and the combined watermark that came with the latest, for claims to
  // be stated in. These take no memory.
  pub readonly times: ProofOnly<List<Moment>> = proof_only([]),
  pub readonly last_combined: ProofOnly<Moment> = proof_only(beginning_of_time),
}
  claim is_heap(@newest.items(), is_earlier)
  claim is_summary(@newest.items(), @times, @pause_above, @last_combined)

pub fn Tally.new(pause_above: Count) -> Tally {
  claim result.pause_above == pause_above and result.times.size == 0
  claim result.last_combined == beginning_of_time

  Tally { pause_above }
}

// Notes the time of an item that was accepted.
pub fn Tally.add(edit self, time: Moment, combined: Moment) {
  proved require combined >= @last_combined
  claim @pause_above == old @pause_above
    and @times == old @times + [time]
    and @last_combined == combined

  was_full = @newest.size > @pause_above
  @newest.push(time, is_earlier)
  spec pushed = @newest.items()

  // A released time makes way too, or a count that's never reached would keep them all.
  if was_full or has_released(@newest, combined) { @newest.pop(is_earlier) }

  // Only the earliest time is dropped, and wherever that one is held, all of the others are too.
  prove every later: Moment {
    if later >= combined {
      count_held(@newest.items(), later)
        == min(count_held(@times + [time], later), @pause_above + 1)
    }
  } by {
    prove if later >= combined {
      count_held(old @newest.items(), later) == min(count_held(@times, later), @pause_above + 1)
    }

    prove if pushed[0] >= later { count_held(pushed, later) == pushed.size }
    prove if @newest.size < pushed.size {
      count_held(@newest.items(), later) == count_held(pushed, later) - Int(pushed[0] >= later)
    }
  }

  @times = proof_only(@times + [time])
  @last_combined = proof_only(combined)
}

pub fn Tally.is_over(self, combined: Moment) -> Bool {
  claim if combined >= @last_combined { result == (count_held(@times, combined) > @pause_above) }

  @newest.size > @pause_above and not has_released(@newest, combined)
}

fn has_released(times: Heap<Moment>, combined: Moment) -> Bool {
  proved require is_heap(times.items(), is_earlier)
  claim result == any time in times.items() { time < combined }

  times.peek() is some(earliest) and earliest < combined
}

fn is_earlier(a: Moment, b: Moment) -> Bool { a < b }

// Whether the times that were kept give the same count as all of them would, as far as
// `pause_above + 1`, wherever the combined watermark goes from here.
spec fn is_summary(kept: [Moment], all: [Moment], pause_above: Int, from: Moment) -> Bool {
  opaque
  kept.size <= pause_above + 1 and every combined: Moment {
    if combined >= from {
      count_held(kept, combined) == min(count_held(all, combined), pause_above + 1)
    }
  }
}
