import ./bench { Bench, trusted }

test "the file that's there at the start proves nothing, and may be older than it looks" {
  var bench = Bench.new()
  bench.write([1])
  expect bench.source.trust.owed == 3 and not bench.reading().is_dated
  bench.write([2, 3])
  expect bench.fault() == :unproven and bench.reading().is_dated
  bench.write([4])
  expect bench.fault() is none
}

test "steady values are trusted to the very end of the calm period, with their true age" {
  var bench = trusted()
  bench.write([4; 10])
  expect bench.fault() is none and bench.age() == 10m
  bench.write([4])
  expect bench.fault() == :frozen(11m) and bench.age() == 11m
}

test "rewriting the same values earns no trust, unless a counter vouches for them" {
  var bare = Bench.new(), counted = Bench.new()
  bare.write_bare([7; 9])
  counted.write([7; 4])
  expect bare.source.trust.owed == 3 and bare.age() == 8m
  expect counted.fault() is none and counted.age() == 3m
}

test "one twitch doesn't bring a frozen source back, but three changes do" {
  var bench = trusted()
  bench.write([4; 11])
  bench.write([5; 8])
  expect bench.source.trust.owed == 2
  bench.write([6, 7])
  expect bench.fault() is none and bench.age() == 0s
}

test "a file's dates can make a reading older, and never younger" {
  var bench = trusted()
  bench.write_with(5, 1m, sample => Sample { ..sample, stamp: sample.modified - 40s })
  expect bench.age() == 40s
  bench.write_with(6, 1m, sample => Sample { ..sample, modified: sample.modified - 50s })
  expect bench.age() == 50s
  bench.write_with(7, 1m, sample => {
    Sample { ..sample, modified: sample.modified + 30s, stamp: sample.modified + 30s }
  })

  expect bench.age() == 0s
}
