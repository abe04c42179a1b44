fn at(seconds: Int) -> Moment { Moment.from_seconds(seconds) }

test "an item at the cutoff stays" {
  var backlog = Backlog<Text, Int>.new()
  backlog.add(Item { feed: "a", time: at(5), value: 1 })
  expect backlog.take_before(at(5)) is none and backlog.size() == 1
  expect backlog.take_before(at(5) + 1us)?.value == 1 and backlog.size() == 0
  expect backlog.take_before(at(9)) is none
}

test "the queue comes out first, and the rest can be counted without it" {
  var backlog = Backlog<Text, Int>.new()
  for value in [7, 5, 3] { backlog.add(Item { feed: "a", time: at(value), value }) }
  expect backlog.queue_before(at(5)) == 1 and backlog.queue_before(at(5)) == 0
  expect backlog.unqueued_count() == 2 and backlog.earliest_unqueued() == at(5)
  backlog.add(Item { feed: "a", time: at(4), value: 4 })
  for value in [3, 4, 5, 7] { expect backlog.take_before(at(9))?.value == value }
  expect backlog.earliest_unqueued() is none
}

// There are only a few of these, so that ties are common.
type Few = Int where 0 <= it <= 3

test "items come out as a stable sort by time and feed leaves them" (sent: List<(Few, Few)>) {
  var backlog = Backlog<Int, Int>.new(), items = List<Item<Int, Int>>()
  for value, (feed, seconds) in sent {
    item = Item<Int, Int> { feed, time: at(seconds), value }
    backlog.add(item)
    items.push(item)
  }

  // It makes no difference how many of them have been queued.
  cutoff = at(each(0..=4))
  expect backlog.queue_before(cutoff) == items.count(item => item.time < cutoff)
  expect backlog.size() == items.size

  for item in items.sorted_by(each => (each.time, each.feed)) {
    expect backlog.take_before(at(4)) == item
  }

  expect backlog.size() == 0
}
