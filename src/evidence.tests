import ./bench { at, bare }

// Returns a sighting at `time` of a file that was just written, and is dated `dated` inside.
fn seen(time: Instant, count: Int, dated: Instant) -> Sighting {
  now = at(time)
  Sighting { sample: Sample { ..bare(1, now), counter: count, stamp: at(dated).wall }, at: now }
}

fn fault_after(before: Sighting, update: Sighting) -> Fault? { update.fault(before, 2m) }

test "a counter may skip or wrap, and may not stick or go back" {
  expect fault_after(seen(0m, 7, 0m), seen(1m, 70, 1m)) is none
  expect fault_after(seen(0m, each(255, 65_535, 4_294_967_295), 0m), seen(1m, 0, 1m)) is none
  expect fault_after(seen(0m, 7, 0m), seen(1m, 7, 1m)) == :counter_stuck(7)
  expect fault_after(seen(0m, 7, 0m), seen(1m, 0, 1m)) == :counter_back(7, 0)
}

test "a clock may be off by the slack, and no more" {
  expect seen(10m, 1, each(8m, 12m)).fault(none, 2m) is none
  expect seen(10m, 1, 7m).fault(none, 2m) == :clock_behind(3m)
  expect seen(10m, 1, 13m).fault(none, 2m) == :clock_ahead(3m)
}

test "a clock that stops, crawls or goes back is told from one that's just late" {
  before = seen(2m, 1, 0m)
  expect fault_after(before, seen(3m, 2, 0m)) == :clock_crawls(0s, 1m, 3m)
  expect fault_after(before, seen(3m, 2, 1s)) == :clock_crawls(1s, 1m, 179s)
  expect fault_after(before, seen(3m, 2, 59s)) == :clock_behind(121s)
  expect fault_after(seen(2m, 1, 2m), seen(3m, 2, 110s)) == :clock_back(10s)
}

test "setting this machine's date is no fault of a program that follows it" {
  change = each(-1h, 1h)
  moved = seen(1m + change, 2, 1m + change)
  expect fault_after(seen(0m, 1, 0m), Sighting { ..moved, at: Now { ..moved.at, instant: 1m } })
    is none
}

test "a file that's old when it's found is no good update" {
  found = Sighting { sample: bare(1, at(0m)), at: at(3h) }
  expect found.fault(none, 2m) == :old_file(3h) and found.measured() == 0m
}
