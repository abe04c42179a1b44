// A feed's own watermark and lag.

import feedmerge { Learning, Options, Status, beginning_of_time }
import ./helpers { at, drain, merger_of, send, send_all }

test "a fixed lag trails the newest item" {
  var merger = merger_of(["a"], Options { watermark: :fixed_lag(3s) })
  send_all(edit merger, "a", [10, 7, 12, 9])
  expect merger.watermark == at(9) and drain(edit merger) == "a7"
  expect merger.push("a", at(8), "") is :late(_)
  send(edit merger, "a", 20)
  expect merger.watermark == at(17) and drain(edit merger) == "a9 a10 a12"
}

test "a late item teaches the lag, so the next one like it is in time" {
  var merger = merger_of(["a"], Options { watermark: :learned(Learning { at_most: 1m }) })
  send(edit merger, "a", 10)
  expect merger.push("a", at(6), "") is :late(_)
  expect merger.watermark == at(10)
  send_all(edit merger, "a", [20, 16])
  expect merger.watermark == at(16)
}

test "one ancient item costs no more than the longest lag, and is then forgotten" {
  learning = Learning { at_most: 5s, window: 2 }
  var merger = merger_of(["a"], Options { watermark: :learned(learning) })
  send(edit merger, "a", 1000)
  expect merger.push("a", at(0), "") is :late(_)
  for (seconds, watermark) in [(1010, 1005), (1020, 1015), (1030, 1030)] {
    send(edit merger, "a", seconds)
    expect merger.watermark == at(watermark)
  }
}

test "a feed with a lag can declare a watermark too" {
  var merger = merger_of(["a"], Options { watermark: :fixed_lag(3s) })
  send(edit merger, "a", 10)
  merger.declare("a", at(11))
  send(edit merger, "a", 12)
  expect merger.watermark == at(11) and drain(edit merger) == "a10"
}

test "a timestamp far in the future releases nothing that another feed hasn't passed" {
  var merger = merger_of(["a", "b"], Options { watermark: :fixed_lag(0s) })
  send(edit merger, "a", 99_000_000_000)
  send_all(edit merger, "b", [1, 2])
  expect merger.watermark == at(2) and drain(edit merger) == "b1"
}

test "by default, a disorder is remembered for two windows of 1,000 items at most" {
  var merger = merger_of(["a"], Options { watermark: :learned(Learning { at_most: 1m }) })
  send(edit merger, "a", 10)
  expect merger.push("a", at(6), "") is :late(_)
  for _ in 2..2000 { send(edit merger, "a", 10) }
  expect merger.status("a")?.lag == 4s
  send(edit merger, "a", 10)
  expect merger.status("a")?.lag == 0s
}

test "a feed that joins again learns its lag afresh, and keeps its place in the feed order" {
  learned = Options { watermark: :learned(Learning { at_most: 60s }) }
  var merger = merger_of(["a"], learned)
  merger.join("b")
  expect merger.push("a", at(10), "9") is :accepted
  expect merger.push("a", at(6), "8") is :accepted
  expect merger.status("a")?.lag == 4s

  merger.leave("a")
  merger.join("a", learned)
  expect merger.status("a")?.lag == 0s and merger.status("a")?.watermark == beginning_of_time
  expect merger.push("b", at(10), "1") is :accepted
  expect merger.push("a", at(10), "2") is :accepted
  for id in ["a", "b"] { merger.declare(id, at(11)) }
  expect drain(edit merger) == "8 9 2 1"
}

test "each feed has a status" {
  var merger = merger_of(["b"])
  merger.join("a", Options { watermark: :learned(Learning { at_most: 1m }) })
  send_all(edit merger, "a", [10, 7])
  merger.declare("b", at(4))
  expect merger.feed_ids() == ["a", "b"]
  expect merger.status("a") == Status { state: :running, watermark: at(10), lag: 3s }
  expect merger.status("b") == Status { state: :running, watermark: at(4), lag: none }
  expect merger.status("c") is none and not merger.is_paused("c")
}
