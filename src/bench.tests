// Helpers for tests, which stand in for an instrument and its program.
import ./sample { Sample, Value }
import ./source { Reading, Rules, Source }
import ./timeline { Clocks, Instant, Now }
import ./trust { Fault }

pub fn usual_rules() -> Rules {
  Rules { calm: 10m, max_silence: 10m, clock_slack: 2m, recovery: 3 }
}

pub fn at(instant: Instant) -> Now {
  Now { instant, wall: Moment.from_seconds(1_800_000_000) + instant }
}

// Returns the clocks of the first boot, which began an hour before the watcher.
pub fn clocks(time: Instant) -> Clocks {
  Clocks { boot_id: "first", since_boot: 1h + time, wall: at(time).wall }
}

// Returns a sample that has just been written, with no counter and no date inside.
pub fn bare(value: Int, now: Now) -> Sample {
  Sample {
    value: Value.of(F64(value)),
    fingerprint: u64(value),
    counter: none,
    stamp: none,
    modified: now.wall,
  }
}

pub data Bench { source: Source, time: Instant = 0s, count: Int = 0 }

pub fn Bench.new(rules: Rules = usual_rules()) -> Bench { Bench { source: Source.new(rules, 0s) } }

// Waits, and then writes a sample with the next count and the right date, which `spoil` may change.
pub fn Bench.write_with(edit self, value: Int, gap: Duration, spoil: fn(Sample) -> Sample) {
  @time += gap
  @count += 1
  now = at(@time)
  @source.look(spoil(Sample { ..bare(value, now), counter: @count, stamp: now.wall }), now)
}

pub fn Bench.write(edit self, values: [Int], gap: Duration = 1m) {
  for value in values { @write_with(value, gap, sample => sample) }
}

pub fn Bench.wait(edit self, span: Duration) {
  @time += span
  @source.tick(@time)
}

pub fn Bench.write_bare(edit self, values: [Int]) {
  for value in values {
    @write_with(value, 1m, sample => Sample { ..sample, counter: none, stamp: none })
  }
}

// Returns a source that has just earned trust, with the value 4.
pub fn trusted() -> Bench {
  var bench = Bench.new()
  bench.write([1, 2, 3, 4])
  expect bench.fault() is none
  bench
}

pub fn Bench.fault(self) -> Fault? {
  if @source.trust.is_trusted() { none } else { @source.trust.fault }
}

pub fn Bench.reading(self) -> Reading { @source.reading() else panic("nothing was written") }

pub fn Bench.age(self) -> Duration { @reading().age(@time) }
