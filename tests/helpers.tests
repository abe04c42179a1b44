import feedmerge { Merger, Options }

pub fn at(seconds: Int) -> Moment { Moment.from_seconds(seconds) }

pub fn clock(seconds: Int) -> MonotonicTime { MonotonicTime.distant_past() + seconds * 1s }

pub fn merger_of(ids: [Str], options: Options = Options {}) -> Merger<Text, Text> {
  var merger = Merger<Text, Text>.new()
  for id in ids { merger.join(id, options) }
  merger
}

// Pushes an item that must be accepted. Its value is its feed and its time, as in "a5".
pub fn send(edit merger: Merger<Text, Text>, id: Str, seconds: Int) {
  expect merger.push(id, at(seconds), "{id}{seconds}") is :accepted
}

// Takes all the released items, and returns their values.
pub fn drain(edit merger: Merger<Text, Text>) -> Text {
  var values = List<Text>()
  while merger.next() is some(item) { values.push(item.value) }
  values.join(" ")
}
