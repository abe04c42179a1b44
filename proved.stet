// Laws about whole runs of a merge. This file is only here for its proofs, and the package's users
// can't import it.

import ./feedmerge { Item, Merger, Options }

pub type Step =
  | join(Int, Options)
  | leave(Int)
  | push(Int, Moment)
  | declare(Int, Moment)
  | tick(MonotonicTime)
  | next

// The accepted items have the values 0, 1, 2 and so on, so that a law can tell them apart.
pub data Run { merger: Merger<Int, Int>, accepted: Int, taken: List<Item<Int, Int>> }

pub fn run(steps: [Step]) -> Run {
  // Items come out by time, then by feed, and then in the order they were pushed.
  claim is_in_order(result.taken)

  // Each accepted item has come out once, or else is still waiting.
  claim every value in 0..result.accepted { copies_of(value, result) == 1 }

  var state = Run { merger: Merger.new(), accepted: 0, taken: [] }
  for step in steps {
    // Both laws follow from this, which each step preserves.
    invariant is_sound(state)

    take_step(edit state, step) catch _ {}
  }

  state
}

fn take_step(edit state: Run, step: Step) {
  proved require is_sound(state)
  claim is_sound(state)

  match step {
    :join(id, options) => state.merger.join(id, options)
    :leave(id) => state.merger.leave(id)
    :push(id, time) => if state.merger.push(id, time, state.accepted) is :accepted {
      state.accepted += 1
    }
    :declare(id, time) => state.merger.declare(id, time)
    :tick(now) => state.merger.tick(now)
    :next => if state.merger.next() is some(item) { state.taken.push(item) }
  }
}

spec fn precedes(a: Item<Int, Int>, b: Item<Int, Int>) -> Bool {
  (a.time, a.feed, a.value) <= (b.time, b.feed, b.value)
}

pub spec fn is_in_order(items: [Item<Int, Int>]) -> Bool {
  every i in 1..items.size { precedes(items[i - 1], items[i]) }
}

pub spec fn copies_of(value: Int, state: Run) -> Int {
  state.taken.count(item => item.value == value)
    + state.merger.waiting().count(entry => entry.item.value == value)
}

// What holds between one step and the next.
spec fn is_sound(state: Run) -> Bool {
  state.accepted == state.merger.accepted_count()
    and state.accepted >= 0
    and is_in_order(state.taken)
    and (every entry in state.merger.waiting() { entry.item.value == entry.arrival })
    and (every value: Int {
      copies_of(value, state) == if 0 <= value < state.accepted { 1 } else { 0 }
    })
    and if state.taken.last() is some(last) {
      last.time < state.merger.watermark
        and every entry in state.merger.waiting() { precedes(last, entry.item) }
    }
}
