// Learns how far a feed's watermark should trail its newest item.

import ./basics { Count, Span }

pub type Window = Int where it >= 1

// An item's disorder is how far it's behind the newest item that its feed sent before it. The lag
// is the worst recent disorder, kept between `at_least` and `at_most`. Until some has been seen,
// the lag is `at_least`. `at_most` keeps one stray old item from stalling the merge.
//
// A disorder counts for at least `window` more items, and is forgotten within twice that many.
pub data Learning { at_least: Span = 0s, at_most: Span, window: Window = 1000 }
  where at_least <= at_most

// Items are counted off in windows, and only the worst disorder of this window and of the last is
// kept, so the time and the memory don't depend on the window's size.
pub type Learner {
  pub readonly learning: Learning,
  items_in_window: Count = 0,
  worst: Span = 0s,
  worst_before: Span = 0s,
  // Every disorder that has been seen, for claims to be stated in. This takes no memory.
  pub readonly disorders: ProofOnly<List<Duration>> = proof_only([]),
}
  claim @items_in_window <= min(@learning.window, @disorders.size)
  claim @items_in_window > 0 or @disorders.size == 0
  claim is_worst(@worst, @disorders, @disorders.size - @items_in_window, @disorders.size)
  claim is_worst(
    @worst_before,
    @disorders,
    @disorders.size - @items_in_window - @learning.window,
    @disorders.size - @items_in_window,
  )

pub fn Learner.new(learning: Learning) -> Learner { Learner { learning } }

pub fn Learner.observe(edit self, disorder: Span) {
  claim @disorders == old @disorders + [disorder] and @learning == old @learning

  if @items_in_window >= @learning.window {
    @worst_before = @worst
    @worst = 0s
    @items_in_window = 0
  }

  @worst = max(@worst, disorder)
  @items_in_window += 1
  @disorders = proof_only(@disorders + [disorder])
}

pub fn Learner.lag(self) -> Span {
  spec count = @disorders.size

  claim @learning.at_least <= result <= @learning.at_most

  // A disorder counts for at least `window` more items.
  claim every i in max(0, count - 1 - @learning.window)..count {
    result >= min(@disorders[i], @learning.at_most)
  }

  // The lag is no longer than one of the last two windows' items calls for.
  claim result == @learning.at_least
    or any i in max(0, count - 2 * @learning.window)..count { result <= @disorders[i] }

  max(@worst, @worst_before).clamp(@learning.at_least, @learning.at_most)
}

// Whether `worst` is the greatest of the disorders at these positions, or 0s if there are none.
spec fn is_worst(worst: Duration, disorders: [Duration], from: Int, to: Int) -> Bool {
  (every i in 0..disorders.size {
    if from <= i < to { disorders[i] <= worst }
  }) and (worst == 0s or any i in 0..disorders.size { from <= i < to and disorders[i] == worst })
}
