fn at(seconds: Int) -> Moment { Moment.from_seconds(seconds) }

test "an item at the limit stays" {
  var backlog = Backlog<Text, Int>.new()
  backlog.add(Item { feed: "a", time: at(5), value: 1 })
  expect backlog.take_before(at(5)) is none and backlog.size() == 1
  expect backlog.take_before(at(5) + 1us)?.value == 1 and backlog.size() == 0
  expect backlog.take_before(at(9)) is none
}

// There are only a few of these, so that ties are common.
type Few = Int where 0 <= it <= 3

test "items come out as a stable sort by time and feed leaves them" (sent: List<(Few, Few)>) {
  var backlog = Backlog<Int, Int>.new(), items = List<Item<Int, Int>>()
  for value, (feed, seconds) in sent {
    item = Item<Int, Int> { feed, time: at(seconds), value }
    backlog.add(item)
    items.push(item)
  }

  for item in items.sorted_by(each => (each.time, each.feed)) {
    expect backlog.take_before(at(4)) == item
  }

  expect backlog.size() == 0
}
