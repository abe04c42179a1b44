test "the lag follows the worst disorder, within its bounds" {
  var learner = Learner.new(Learning { at_least: 2s, at_most: 9s })
  expect learner.lag() == 2s
  for (disorder, lag) in [(1s, 2s), (5s, 5s), (3s, 5s), (1h, 9s)] {
    learner.observe(disorder)
    expect learner.lag() == lag
  }
}

test "a disorder counts for one window, and is gone after two" {
  window = each(1..5)
  var learner = Learner.new(Learning { at_most: 9s, window })
  for _ in 0..each(0..10) { learner.observe(0s) }
  learner.observe(5s)
  for _ in 0..window { learner.observe(0s) }
  expect learner.lag() == 5s
  for _ in 0..window { learner.observe(0s) }
  expect learner.lag() == 0s
}
