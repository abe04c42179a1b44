// Reads three sensors as one stream. The door's events are a little out of order, the lift goes
// quiet for a while, and the meter has all of its readings ready at once.
//
// The seconds are simulated. A live program would poll its connections in the same loop, and give
// `tick` the time from `Clock.monotonic()`.

import feedmerge { Learning, Merger, Options }

// An event happened at one second, and can be read from another.
data Event { happened: Int, arrives: Int, what: Text }
data Sensor { name: Text, events: Deque<Event> }

fn sensor(name: Str, events: [(Int, Int, Str)]) -> Sensor {
  Sensor {
    name,
    events: Deque.of(events.map(((happened, arrives, what)) => Event { happened, arrives, what })),
  }
}

fn sensors() -> List<Sensor> {
  [
    sensor("door", [
      (2, 2, "opened"),
      (1, 3, "unlocked"),
      (5, 5, "closed"),
      (8, 8, "locked"),
      (11, 11, "armed"),
    ]),
    sensor("lift", [
      (1, 1, "called"),
      (3, 3, "going up"),
      (4, 11, "arrived"),
      (12, 12, "going down"),
    ]),
    sensor("meter", [(2, 1, "3 kW"), (9, 1, "5 kW"), (13, 1, "2 kW")]),
  ]
}

fn main() {
  options = Options {
    watermark: :learned(Learning { at_least: 1s, at_most: 10s }),
    idle_after: 4s,
    max_lead: 3s,
  }

  var merger = Merger<Text, Text>.new(), inputs = sensors(), last_summary = ""
  for input in inputs { merger.join(input.name, options) }

  for second in 1..=12 {
    for edit input in inputs { read_from(edit input, second, edit merger) }
    merger.tick(MonotonicTime.distant_past() + second * 1s)
    print_released(edit merger)

    line = summary(merger)
    if line != last_summary { Console.print("   ({line})") }
    last_summary = line
  }

  // Once every feed has left, whatever remains is released.
  for input in inputs { merger.leave(input.name) }
  print_released(edit merger)
}

// Reads the events that have arrived, unless the feed is paused.
fn read_from(edit input: Sensor, second: Int, edit merger: Merger<Text, Text>) {
  while not merger.is_paused(input.name)
      and input.events.first() is some(event)
      and event.arrives <= second {
    if merger.push(input.name, Moment.from_seconds(event.happened), event.what) is :late(item) {
      Console.print("   late: {item.feed} {item.value} at {item.time.seconds()}")
    }

    input.events.pop_front()
  }
}

fn print_released(edit merger: Merger<Text, Text>) {
  while merger.next() is some(item) {
    Console.print("{"{item.time.seconds()}".pad_start(2)} {item.feed} {item.value}")
  }
}

fn summary(merger: Merger<Text, Text>) -> Text {
  var line = "waiting for {merger.holdup() else "nobody"}"
  for id in merger.feed_ids() {
    if merger.status(id) is some(status) and status.state is not :running {
      line.add(", {id} is {status.state.name}")
    }
  }

  line
}
