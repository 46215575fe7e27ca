import ./bench { Bench, trusted }

test "the file that's there at the start proves nothing, and may be older than it looks" {
  var bench = Bench.new()
  bench.write([1])
  expect bench.source.trust.owed == 3 and not bench.reading().is_dated
  bench.write([2, 3])
  expect bench.fault() == :unproven and bench.reading().is_dated
  bench.write([4])
  expect bench.fault() is none
}

test "steady values are trusted to the very end of the calm period, with their true age" {
  var bench = trusted()
  bench.write([4; 10])
  expect bench.fault() is none and bench.age() == 10m
  bench.write([4])
  expect bench.fault() == :frozen(11m) and bench.age() == 11m
}

test "rewriting the same values earns no trust, unless a counter vouches for them" {
  var bare = Bench.new(), counted = Bench.new()
  bare.write_bare([7; 9])
  counted.write([7; 4])
  expect bare.source.trust.owed == 3 and bare.age() == 8m
  expect counted.fault() is none and counted.age() == 3m
}

test "one twitch doesn't bring a frozen source back, but three changes do" {
  var bench = trusted()
  bench.write([4; 11])
  bench.write([5; 8])
  expect bench.source.trust.owed == 2
  bench.write([6, 7])
  expect bench.fault() is none and bench.age() == 0s
}

test "a file's dates can make a reading older, and never younger" {
  var bench = trusted()
  bench.write_with(5, 1m, sample => Sample { ..sample, stamp: sample.modified - 40s })
  expect bench.age() == 40s
  bench.write_with(6, 1m, sample => Sample { ..sample, modified: sample.modified - 50s })
  expect bench.age() == 50s
  bench.write_with(7, 1m, sample => {
    Sample { ..sample, modified: sample.modified + 30s, stamp: sample.modified + 30s }
  })

  expect bench.age() == 0s
}

test "a source is silent after three of its own beats, and needs three on time to return" {
  beat = each(2s, 1m, 3m)
  var bench = Bench.new()
  bench.write([1, 2, 3, 4], beat)
  bench.wait(beat * 3 + 1s)
  expect bench.source.is_live(bench.time) and not bench.source.is_live(bench.time + 1ms)
  bench.wait(1s)
  expect bench.fault() == :silent(beat * 3 + 2s)

  bench.write([5], beat)
  expect not bench.reading().is_dated
  bench.write([6, 7], beat)
  expect bench.source.trust.owed == 1
  bench.write([8], beat)
  expect bench.fault() is none
}

test "a late update doesn't hide the silence before it" {
  var bench = trusted()
  bench.write([5], 5m)
  expect bench.fault() == :silent(5m)
}

test "a source that slows down is learned again, but only up to the longest silence" {
  var slower = trusted(), dying = trusted()
  for value in 10..20 {
    slower.write([value], 5m)
    dying.write([value], 11m)
  }

  expect slower.fault() is none and slower.source.rhythm.beat() == 5m
  expect dying.fault() == :silent(11m)
}

test "new dates beside a stuck counter are no update" {
  var bench = trusted()
  for _ in 0..4 {
    bench.write_with(4, 1m, sample => Sample { ..sample, counter: 4 })
  }

  expect bench.fault() == :rewritten(4m, 3) and bench.age() == 4m
}

test "new writes beside a stuck date are no update" {
  var bench = Bench.new()
  for value in 1..=4 {
    bench.write_with(value, 1m, sample => Sample { ..sample, counter: none })
  }

  stamp = bench.source.latest?.sighting.sample.stamp
  for _ in 0..4 {
    bench.write_with(4, 1m, sample => Sample { ..sample, counter: none, stamp })
  }

  expect bench.fault() == :rewritten(4m, 3) and bench.age() == 4m
}

test "a file with neither counter nor date has its calm period, and no longer" {
  var bench = Bench.new()
  bench.write_bare([1, 2, 3, 4])
  bench.write_bare([4; 10])
  expect bench.fault() is none and bench.age() == 10m
  bench.write_bare([4])
  expect bench.fault() == :frozen(11m)
}

test "a clock that only appears to advance ages its readings, and then loses trust" {
  var bench = trusted()
  start = bench.source.latest?.sighting.sample.stamp else panic("it has a date")
  for step in 1..=2 {
    bench.write_with(4 + step, 1m, sample => Sample { ..sample, stamp: start + 1s * step })
  }

  expect bench.fault() is none and bench.age() == 118s
  bench.write_with(7, 1m, sample => Sample { ..sample, stamp: start + 3s })
  expect bench.fault() == :clock_crawls(1s, 1m, 177s) and bench.age() == 177s
}

test "a program that restarts its counter is back after three updates, even in a calm" {
  var bench = trusted()
  bench.count = 0
  bench.write([4, 4, 4])
  expect bench.fault() == :counter_back(4, 1)
  bench.write([4])
  expect bench.fault() is none
}

test "a loop under a running counter and clock is caught, and dated from its first lap" {
  var bench = trusted()
  bench.write([1, 2, 3, 4, 1])
  expect bench.fault() is none
  bench.write([2])
  expect bench.fault() == :looping(6, 8m) and bench.age() == 8m
}

test "a loop that skips a step earns nothing, and new values do" {
  var bench = trusted()
  bench.write([1, 2, 3, 4, 1, 2, 3, 4])
  bench.write([2, 3, 4, 1])
  expect bench.source.trust.owed == 3 and bench.age() == 15m
  bench.write([50, 51, 52])
  expect bench.fault() is none and bench.age() == 0s
}

test "a replay of whole files is never trusted between the jumps of its counter" {
  var bench = trusted()
  bench.write([5])
  for _ in 0..3 {
    bench.count = 0
    for value in 1..=5 {
      bench.write([value])
      expect bench.fault() is not none and bench.age() >= 5m
    }
  }
}

test "values that were hours old when they were found aren't made live by a counter" {
  var bench = Bench.new()
  bench.write_with(1, 1m, sample => Sample { ..sample, modified: sample.modified - 3h })
  bench.write([1; 5])
  expect bench.fault() == :old_file(3h) and bench.source.needs_new_values()
  bench.write([2, 2, 2])
  expect bench.fault() is none and bench.age() == 2m
}

// Returns a source that's caught in a loop, and once repeated three changes by chance.
fn caught_looping() -> Bench {
  var bench = trusted()
  bench.write([1, 2, 3, 10])
  for _ in 0..5 { bench.write([20, 21, 21, 22, 23, 23]) }
  expect bench.fault() is some(:looping(_, _))
  bench
}

test "a loop earns nothing and gets no younger, however often the watcher misses some of it" {
  var bench = caught_looping()
  for _ in 0..3 {
    bench.source.note_absence()
    for value in [21, 22, 23, 23, 20, 21, 21, 22, 23] {
      bench.write([value])
      expect bench.source.trust.owed == 3 and bench.age() >= 24m
    }
  }
}

test "a source that leaves its loop gets back, even with values that it has had before" {
  var bench = caught_looping()

  // The third change could still be the loop's, and the fourth shows that it isn't.
  bench.write([22, 20, 23])
  expect bench.source.trust.owed == 3
  bench.write([21, 20, 22])
  expect bench.fault() is none and bench.age() == 0s
}

test "the first steps of a loop cost no trust, but may be older than they look" {
  var bench = trusted()
  bench.write([1, 2, 3, 4, 1])
  expect bench.fault() is none and not bench.reading().is_dated
}

test "a short loop of older values passes for chance on its second lap, and is caught later" {
  var bench = trusted()

  // Its first lap sets a record of 3, so it takes a repeat of 12.
  for lap in 1..=5 {
    bench.write([1, 2, 3])
    expect bench.reading().is_dated == (lap == 2)
    expect (bench.fault() is some(:looping(_, _))) == (lap == 5)
  }
}
