import feedmerge { Options }
import ./helpers { at, clock, merger_of, send }

const options = Options { watermark: :fixed_lag(2s), idle_after: 10s, max_lead: 5s, max_jump: 60s }

test "one wrong timestamp doesn't make the real items late" {
  var merger = merger_of(["a", "b"], options)
  for id in ["a", "b"] { send(edit merger, id, 10) }
  _ = merger.push("a", at(99_000_000_000), "wrong")
  for seconds in [0, 10] { merger.tick(clock(seconds)) }
  expect merger.push("b", at(22), "real") == :accepted
}
