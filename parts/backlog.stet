// The items that have been accepted and not yet taken, in the order in which they will come out.

pub data Item<Id: Ordered + Owned, T: Owned> { feed: Id, time: Moment, value: T }

// `arrival` counts the items that were added before this one.
pub data Entry<Id: Ordered + Owned, T: Owned> { item: Item<Id, T>, arrival: Int }

pub type Backlog<Id: Ordered + Owned, T: Owned> {
  heap: Heap<Entry<Id, T>>,
  pub readonly arrivals: Int,
}

pub fn Backlog.new() -> Backlog<Id, T> { Backlog { heap: Heap(), arrivals: 0 } }

pub fn Backlog.size(self) -> Size { @heap.size }

pub fn Backlog.add(edit self, take item: Item<Id, T>) {
  @heap.push(Entry { item, arrival: @arrivals }, comes_first)
  @arrivals += 1
}

// Removes and returns the first item, if its time is before `limit`.
pub fn Backlog.take_before(edit self, limit: Moment) -> Item<Id, T>? {
  first = try @heap.peek()
  if first.item.time >= limit { return none }
  entry = try @heap.pop(comes_first)
  take entry.item
}

fn comes_first<Id: Ordered + Owned, T: Owned>(a: Entry<Id, T>, b: Entry<Id, T>) -> Bool {
  if a.item.time != b.item.time { return a.item.time < b.item.time }
  if a.item.feed != b.item.feed { return a.item.feed < b.item.feed }
  a.arrival < b.arrival
}
