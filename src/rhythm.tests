fn learned(gaps: [Duration]) -> Rhythm {
  var rhythm = Rhythm.new()
  for gap in gaps { rhythm.learn(gap) }
  rhythm
}

expect learned([1m, 1m]).patience(10m) == 10m
expect learned([5s, 1m, 1m]).patience(10m) == 181s
expect learned([5m, 5m, 5m]).patience(10m) == 10m

test "an outage doesn't change the beat, and nor do double writes" {
  expect learned([1m, 1m, 9h, 1m, 1m, 1m]).beat() == 1m
  expect learned([1s, 59s, 1s, 59s, 1s, 59s, 1s]).beat() == 59s
}

test "a new rhythm replaces the old one" {
  var rhythm = learned([1m; 16])
  for _ in 0..13 { rhythm.learn(10s) }
  expect rhythm.beat() == 10s
}
