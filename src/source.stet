// Judges one source from the samples that are found in its file. It uses no ports.
import ./sample { Sample, Value }
import ./trust { Recovery, Trust, Verdict }

// A time on the watcher's own clock, which counts up from its first run and ignores the date.
pub type Instant = Duration

pub data Now { instant: Instant, wall: Moment }

pub type Period = Duration where it >= 0s

pub data Rules {
  calm: Period,  // how long the values may stay the same
  recovery: Recovery,
}

pub data Reading {
  value: Value,
  measured: Instant,  // when these values first appeared
  is_dated: Bool,     // false if they may be older, as when they were there before the watcher was
}

pub fn Reading.age(self, now: Instant) -> Duration { now - @measured }

pub data Latest {
  sample: Sample,
  reading: Reading,
  changed: Instant,  // when the watcher saw the values change, which starts a calm period
}

pub type Source {
  pub readonly rules: Rules,
  pub readonly trust: Trust,
  pub readonly latest: Latest? = none,
  pub readonly heard: Instant,  // the time of its last update, or when the watcher began to wait
}
  claim @trust.owed <= @rules.recovery

  // A trusted source's last update came within its calm period.
  claim if @trust.is_trusted() {
    @latest is some(latest) and @heard - latest.changed <= @rules.calm
  }

pub fn Source.new(rules: Rules, now: Instant) -> Source {
  Source { rules, trust: Trust.new(rules.recovery), heard: now }
}

// Takes in what the file holds now. Finding the same sample again changes nothing.
pub fn Source.look(edit self, sample: Sample, now: Now) {
  // Old values never get younger, whatever dates and counters come with them.
  claim if old @latest is some(before) and sample.fingerprint == before.sample.fingerprint {
    @latest is some(after)
      and identical(after.reading, before.reading)
      and after.changed == before.changed
  }

  // Nor do new dates earn any trust.
  claim if old @latest is some(before)
      and sample.fingerprint == before.sample.fingerprint
      and sample.counter == before.sample.counter {
    @trust.owed >= old @trust.owed
  }

  // Trust comes back one update at a time, and a source that loses it owes the full number.
  claim @trust.owed >= old @trust.owed - 1
  claim if @trust.owed > old @trust.owed { @trust.owed == @rules.recovery }

  // New values start a calm period, and a source is only found frozen once that has passed.
  claim if old @latest is some(before) and sample.fingerprint != before.sample.fingerprint {
    @latest is some(after) and after.changed == now.instant
  }

  claim if @trust.fault is :frozen(_) and @trust.fault != old @trust.fault {
    old @latest is some(before)
      and sample.fingerprint == before.sample.fingerprint
      and now.instant - before.changed > @rules.calm
  }

  before = @latest else return @begin(sample, now)
  if sample.fingerprint != before.sample.fingerprint {
    @take_change(sample, now)
  } else if sample != before.sample {
    @take_steady(sample, before, now)
  }
}

// The first sample proves nothing, since a dead instrument leaves a file behind too.
fn Source.begin(edit self, sample: Sample, now: Now) {
  reading = Reading { value: sample.value, measured: measured_at(sample, now), is_dated: false }
  @accept(Latest { sample, reading, changed: now.instant }, :inconclusive, now.instant)
}

fn Source.take_change(edit self, sample: Sample, now: Now) {
  reading = Reading { value: sample.value, measured: measured_at(sample, now), is_dated: true }
  @accept(Latest { sample, reading, changed: now.instant }, :moved, now.instant)
}

fn Source.take_steady(edit self, sample: Sample, before: Latest, now: Now) {
  span = now.instant - before.changed
  verdict: Verdict = if span > @rules.calm {
    :bad(:frozen(span))
  } else if sample.counter != before.sample.counter {
    :counted
  } else {
    :inconclusive
  }

  @accept(Latest { ..before, sample }, verdict, now.instant)
}

fn Source.accept(edit self, take latest: Latest, verdict: Verdict, now: Instant) {
  proved require verdict is :bad(_) or now - latest.changed <= @rules.calm

  @latest = latest
  @heard = now
  @trust.record(verdict, @rules.recovery)
}

// The dates on and in a file can make its reading older than the time it was seen, never younger.
fn measured_at(sample: Sample, now: Now) -> Instant {
  claim result <= now.instant
  claim result <= now.instant - (now.wall - sample.modified)
  claim if sample.stamp is some(stamp) { result <= now.instant - (now.wall - stamp) }

  earliest = min(sample.modified, sample.stamp else sample.modified)
  now.instant - max(now.wall - earliest, 0s)
}
