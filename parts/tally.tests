fn at(seconds: Int) -> Moment { Moment.from_seconds(seconds) }

test "an item at the combined watermark is still held" {
  var tally = Tally.new(1)
  for seconds in [7, 5] { tally.add(at(seconds), at(0)) }
  expect tally.is_over(at(5)) and not tally.is_over(at(5) + 1us)
}

// There are only a few of these, so that ties are common.
type Few = Int where 0 <= it <= 3

test "a tally agrees with counting every item" (pause_above: Few, steps: List<(Few, Few)>) {
  var tally = Tally.new(pause_above), accepted = List<Int>(), combined = 0
  for (ahead, advance) in steps {
    tally.add(at(combined + ahead), at(combined))
    accepted.push(combined + ahead)
    for later in combined..=combined + 4 {
      expect tally.is_over(at(later)) == (accepted.count(seconds => seconds >= later) > pause_above)
    }

    combined += advance / 2
  }
}

test "a tally keeps no more times than its pause_above needs, or than were ever held at once" {
  (pause_above, kept) = each((0, 1), (3, 4), (Int.max_value(), 10))
  var tally = Tally.new(pause_above)
  for seconds in 0..1000 { tally.add(at(seconds), at(seconds - 9)) }
  expect tally.newest.size == kept
}
