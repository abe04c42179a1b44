// Which items come out, and in what order, as feeds send, join and leave.

import feedmerge { Item, Merger, beginning_of_time }
import ./helpers { at, drain, just_past, last_moment, longest, merger_of, send, send_all }

test "items wait until every feed has passed them" {
  var merger = merger_of(["a", "b"])
  send_all(edit merger, "a", [3, 1, 7])
  send(edit merger, "b", 2)
  merger.declare("a", at(10))
  expect drain(edit merger) == "" and merger.size() == 4
  expect merger.watermark == beginning_of_time
  merger.declare("b", at(5))
  expect drain(edit merger) == "a1 b2 a3" and merger.size() == 1
  expect merger.watermark == at(5)
}

test "an item at the watermark waits, since an earlier feed may still tie with it" {
  var merger = merger_of(["b", "a"])
  send(edit merger, "b", 5)
  for id in ["a", "b"] { merger.declare(id, at(5)) }
  expect drain(edit merger) == ""
  send(edit merger, "a", 5)
  for id in ["a", "b"] { merger.declare(id, just_past(5)) }
  expect drain(edit merger) == "a5 b5"
}

test "one feed's ties keep the order in which they were pushed" {
  var merger = merger_of(["a"])
  for value in ["z", "x", "y"] { expect merger.push("a", at(1), value) is :accepted }
  merger.declare("a", at(2))
  expect drain(edit merger) == "z x y"
}

test "an item behind the combined watermark is handed back, even if none has been taken" {
  var merger = merger_of(["a"])
  merger.declare("a", at(5))
  item = Item<Text, Text> { feed: "a", time: at(5) - 1us, value: "slow" }
  expect merger.push(item.feed, item.time, item.value) == :late(item)
  expect merger.size() == 0
}

test "an item that's only behind its own feed's watermark still takes its place" {
  var merger = merger_of(["a", "b"])
  merger.declare("a", at(10))
  send(edit merger, "b", 4)
  send(edit merger, "a", 3)
  merger.declare("b", at(10))
  expect drain(edit merger) == "a3 b4"
}

test "a watermark can't be taken back" {
  var merger = merger_of(["a", "b"])
  merger.declare("a", at(10))
  merger.declare("a", at(2))
  merger.declare("b", at(20))
  expect merger.watermark == at(10)
}

test "a feed that joins holds the combined watermark, and doesn't pull it back" {
  var merger = merger_of(["a"])
  merger.declare("a", at(10))
  merger.join("b")
  merger.declare("b", at(3))
  merger.declare("a", at(20))
  expect merger.watermark == at(10) and merger.holdup() == "b"
  expect merger.push("b", at(9), "old") is :late(_)
  merger.declare("b", at(15))
  expect merger.watermark == at(15)
}

test "the holdup is the slowest feed, and the first of several" {
  expect merger_of([]).holdup() is none
  var merger = merger_of(["c", "b", "a"])
  expect merger.holdup() == "a"
  merger.declare("a", at(5))
  expect merger.holdup() == "b"
  merger.declare("b", at(9))
  merger.declare("c", at(7))
  expect merger.holdup() == "a"
}

test "a feed that leaves holds nothing up, and its items keep their turn" {
  var merger = merger_of(["a", "b"])
  send_all(edit merger, "a", [2, 8])
  send(edit merger, "b", 3)
  merger.declare("b", at(5))
  merger.leave("a")
  expect drain(edit merger) == "a2 b3" and merger.holdup() == "b"
  expect merger.push("a", at(9), "") fails :unknown_feed
  expect merger.leave("a") fails :unknown_feed
}

test "when the last feed leaves, everything is released, and the merge can start again" {
  var merger = merger_of(["a"])
  send_all(edit merger, "a", [8, 2])
  merger.leave("a")
  expect drain(edit merger) == "a2 a8" and merger.watermark == just_past(8)
  merger.join("a")
  expect merger.push("a", at(8), "") is :late(_)
  send(edit merger, "a", 9)
}

test "every time that's accepted can be released, at both ends of the range" {
  first = at(0) - longest
  var merger = merger_of(["a"])
  expect merger.push("a", last_moment, "last") fails :time_out_of_range
  expect merger.push("a", last_moment - 1us, "latest") is :accepted
  expect merger.push("a", first, "first") is :accepted
  merger.leave("a")
  expect drain(edit merger) == "first latest"
}

test "with no feed left, the combined watermark stops at what has been sent" {
  var merger = merger_of(["a", "b"])
  merger.declare("a", at(100))
  for id in ["a", "b"] { merger.leave(id) }
  expect merger.watermark == beginning_of_time
  merger.join("a")
  send(edit merger, "a", 1)
  merger.leave("a")
  expect merger.watermark == just_past(1)
}

data Partition { topic: Text, number: Int }
Partition is Ordered

unique type Receipt { number: Int }

test "an id can be a record, and a value needn't be copyable" {
  ids = [10, 9].map(number => Partition { topic: "orders", number })
  var merger = Merger<Partition, Receipt>.new()
  for id in ids { merger.join(id) }
  for id in ids {
    expect merger.push(id, at(1), Receipt { number: id.number }) is :accepted
  }

  for id in ids { merger.declare(id, at(2)) }
  for number in [9, 10] {
    expect merger.next() is some(item) and item.value.number == number
  }

  expect merger.push(ids[0], at(1), Receipt { number: 7 }) is :late(item) and item.value.number == 7
}
