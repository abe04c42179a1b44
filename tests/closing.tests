// A feed that has declared far ahead, as in "closed until Monday", beside one that falls idle.

import feedmerge { Merger, Options }
import ./helpers { at, clock, drain, send }

const monday = 200_000

// a has just been set aside, and b is closed.
fn closed() -> Merger<Text, Text> {
  var merger = Merger<Text, Text>.new()
  merger.join("a", Options { watermark: :fixed_lag(0s), idle_after: 30s })
  merger.join("b", Options { idle_after: 30s, max_lead: 300s })
  send(edit merger, "a", 10)
  merger.declare("b", at(monday))
  for seconds in [0, 30] { merger.tick(clock(seconds)) }
  merger
}

test "a declaration far ahead doesn't make an idle feed's next item late" {
  var merger = closed()
  expect merger.status("a")?.state == :idle and drain(edit merger) == "a10"
  send(edit merger, "a", 41)
}
