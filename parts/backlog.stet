// The items that have been accepted and not yet taken, in the order in which they will come out.

pub data Item<Id: Ordered + Owned, T: Owned> { feed: Id, time: Moment, value: T }

// `arrival` counts the items that were added before this one.
pub data Entry<Id: Ordered + Owned, T: Owned> { item: Item<Id, T>, arrival: Int }

// Released items stay in the heap until they're taken, unless a limit needs to count the held ones
// or find the earliest. Then they move to the queue, which each does at most once.
pub type Backlog<Id: Ordered + Owned, T: Owned> {
  queue: Deque<Entry<Id, T>>,
  heap: Heap<Entry<Id, T>>,
  pub readonly arrivals: Int,
}
  claim is_heap(@heap.items(), comes_first)
  claim is_sorted_queue(@queue.items(), @heap.items())
  claim @arrivals >= 0 and every entry in @entries() { 0 <= entry.arrival < @arrivals }

pub fn Backlog.new() -> Backlog<Id, T> {
  claim result.entries().size == 0 and result.arrivals == 0

  Backlog { queue: Deque(), heap: Heap(), arrivals: 0 }
}

pub fn Backlog.size(self) -> Size { @queue.size + @heap.size }

pub fn Backlog.unqueued_count(self) -> Size { @heap.size }

pub fn Backlog.earliest_unqueued(self) -> Moment? {
  claim (result is none) == (@unqueued_count() == 0)
  claim if result is some(time) {
    (if @is_queue_before(time) { @count_from(time) == @unqueued_count() })
      and any entry in @unqueued() { entry.item.time == time }
  }

  // A user's release proves this again for their own types, and some of those need these steps.
  proof heap_root_is_minimum(@heap.items(), comes_first)
  earliest = (try @heap.peek()).item.time

  // Nothing in the heap is earlier than its root.
  prove every entry in @heap.items() { entry.item.time >= earliest }

  // So the whole heap is counted.
  prove @heap.items().count(entry => entry.item.time >= earliest) == @heap.size

  // And none of the queue is.
  proof count_range(@queue.items(), entry => entry.item.time >= earliest)
  earliest
}

pub fn Backlog.add(edit self, take item: Item<Id, T>) {
  proved require @is_queue_before(item.time)
  claim identical(@queued(), (old self).queued())
  claim is_permutation(
    @entries(),
    (old self).entries() + [Entry { item: old item, arrival: old @arrivals }],
  )
  claim @arrivals == old @arrivals + 1

  @heap.push(Entry { item, arrival: @arrivals }, comes_first)
  @arrivals += 1
}

// Moves the items before `cutoff` to the queue, and returns how many it moved.
pub fn Backlog.queue_before(edit self, cutoff: Moment) -> Size {
  proved require @is_queue_before(cutoff)
  claim @is_queue_before(cutoff) and @unqueued_count() == @count_from(cutoff)
  claim every entry in @unqueued() { entry.item.time >= cutoff }
  claim result == (old self).unqueued_count() - @unqueued_count()
  claim is_permutation(@entries(), (old self).entries()) and @arrivals == old @arrivals

  before = @heap.size
  while @heap.peek() is some(first) and first.item.time < cutoff {
    decreases @heap.size
    invariant is_heap(@heap.items(), comes_first) and @heap.size <= before
    invariant is_sorted_queue(@queue.items(), @heap.items())
    invariant is_permutation(@queue.items() + @heap.items(), old @queue.items() + old @heap.items())

    @queue.push_back(@heap.pop(comes_first) else never)
  }

  proof heap_root_is_minimum(@heap.items(), comes_first)
  prove @queue.items().count(entry => entry.item.time >= cutoff) == 0
  before - @heap.size
}

// Removes and returns the first item, if its time is before `cutoff`.
pub fn Backlog.take_before(edit self, cutoff: Moment) -> Item<Id, T>? {
  spec before = (old self).entries()

  claim (result is none) == every entry in before { entry.item.time >= cutoff }
  claim @arrivals == old @arrivals
  claim if (old self).is_queue_before(cutoff) { @is_queue_before(cutoff) }
  claim if result is some(item) {
    before.size > 0
      and identical(item, before[0].item)
      and item.time < cutoff
      and is_permutation(@entries() + [before[0]], before)
      and every entry in before { are_in_order(before[0], entry) }
  } else {
    identical(@entries(), before)
  }

  if @queue.first() is some(queued) {
    if queued.item.time >= cutoff { return none }
    entry = @queue.pop_front() else never
    return take entry.item
  }

  first = try @heap.peek()
  if first.item.time >= cutoff { return none }
  entry = @heap.pop(comes_first) else never
  take entry.item
}

fn comes_first<Id: Ordered + Owned, T: Owned>(a: Entry<Id, T>, b: Entry<Id, T>) -> Bool {
  if a.item.time != b.item.time { return a.item.time < b.item.time }
  if a.item.feed != b.item.feed { return a.item.feed < b.item.feed }
  a.arrival < b.arrival
}

pub spec fn Backlog.entries(self) -> [Entry<Id, T>] { @queue.items() + @heap.items() }

pub spec fn Backlog.queued(self) -> [Entry<Id, T>] { @queue.items() }

pub spec fn Backlog.unqueued(self) -> [Entry<Id, T>] { @heap.items() }

pub spec fn Backlog.is_queue_before(self, time: Moment) -> Bool {
  every entry in @queued() { entry.item.time < time }
}

// How many items would be held if the combined watermark were at `time`.
pub spec fn Backlog.count_from(self, time: Moment) -> Int {
  @entries().count(entry => entry.item.time >= time)
}

// Putting the items in another order leaves them before any time that they were all before. It's a
// lemma because, for some users' types, the prover doesn't find this in the middle of a push.
pub proof fn stays_before<Id: Ordered + Owned, T: Owned>(
  before: [Entry<Id, T>],
  after: [Entry<Id, T>],
  cutoff: Moment,
) {
  require is_permutation(after, before) and every entry in before { entry.item.time < cutoff }
  claim every entry in after { entry.item.time < cutoff }
}

// Whether the queue is in order, and all of it comes before the rest.
spec fn is_sorted_queue<Id: Ordered + Owned, T: Owned>(
  queue: [Entry<Id, T>],
  rest: [Entry<Id, T>],
) -> Bool {
  opaque
  (every i in 0..queue.size, j in i..queue.size { are_in_order(queue[i], queue[j]) })
    and every queued in queue, other in rest { are_in_order(queued, other) }
}

pub spec fn are_in_order<Id: Ordered + Owned, T: Owned>(a: Entry<Id, T>, b: Entry<Id, T>) -> Bool {
  (a.item.time, a.item.feed, a.arrival) <= (b.item.time, b.item.feed, b.arrival)
}
