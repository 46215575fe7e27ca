// Judges one source from the samples that are found in its file. It uses no ports.
import ./rhythm { Rhythm }
import ./sample { Sample, Value }
import ./trust { Fault, Recovery, Trust, Verdict }

// A time on the watcher's own clock, which counts up from its first run and ignores the date.
pub type Instant = Duration

pub data Now { instant: Instant, wall: Moment }

pub type Period = Duration where it >= 0s

pub data Rules {
  calm: Period,         // how long the values may stay the same
  max_silence: Period,  // the longest wait for an update, whatever rhythm is learned
  recovery: Recovery,
}

pub data Reading {
  value: Value,
  measured: Instant,  // when these values first appeared
  is_dated: Bool,     // false if they may be older, as when they were there before the watcher was
}

pub fn Reading.age(self, now: Instant) -> Duration { now - @measured }

pub data Latest {
  sample: Sample,
  reading: Reading,
  changed: Instant,  // when the watcher saw the values change, which starts a calm period
}

pub type Source {
  pub readonly rules: Rules,
  pub readonly trust: Trust,
  pub readonly latest: Latest? = none,
  pub readonly heard: Instant,  // the time of its last update, or when the watcher began to wait
  pub readonly rhythm: Rhythm = Rhythm.new(),
  rewrites: Int = 0,  // the writes since the last update
}
  claim @trust.owed <= @rules.recovery

  // A trusted source's last update came within its calm period.
  claim if @trust.is_trusted() {
    @latest is some(latest) and @heard - latest.changed <= @rules.calm
  }

pub fn Source.new(rules: Rules, now: Instant) -> Source {
  Source { rules, trust: Trust.new(rules.recovery), heard: now }
}

pub fn Source.patience(self) -> Duration { @rhythm.patience(@rules.max_silence) }

fn Source.is_overdue(self, now: Instant) -> Bool { now - @heard > @patience() }

pub fn Source.is_live(self, now: Instant) -> Bool {
  // Whatever has been learned, a source that has gone quiet or stopped changing isn't live.
  claim if result {
    @trust.is_trusted()
      and now - @heard <= @rules.max_silence
      and @latest is some(latest)
      and now - latest.changed <= @rules.calm + @rules.max_silence
  }

  @trust.is_trusted() and not @is_overdue(now)
}

// Lets time pass, and distrusts the source if its update is overdue.
pub fn Source.tick(edit self, now: Instant) {
  claim @trust.is_trusted() == (old self).is_live(now)
  claim identical(self, Source { ..old self, trust: @trust })
  claim @trust == old @trust or (@trust.owed == @rules.recovery and @trust.fault is not :frozen(_))

  if not @is_overdue(now) { return }
  span = now - @heard
  fault: Fault = if @rewrites == 0 { :silent(span) } else { :rewritten(span, @rewrites) }
  @trust.record(:bad(fault), @rules.recovery)
}

// Takes in what the file holds now. Finding the same sample again only lets time pass.
pub fn Source.look(edit self, sample: Sample, now: Now) {
  // Old values never get younger, whatever dates and counters come with them.
  claim if old @latest is some(before) and sample.fingerprint == before.sample.fingerprint {
    @latest is some(after)
      and identical(after.reading, before.reading)
      and after.changed == before.changed
  }

  // Nor do new dates earn any trust.
  claim if old @latest is some(before)
      and sample.fingerprint == before.sample.fingerprint
      and sample.counter == before.sample.counter {
    @trust.owed >= old @trust.owed
  }

  // Trust comes back one update at a time, and a source that loses it owes the full number.
  claim @trust.owed >= old @trust.owed - 1
  claim if @trust.owed > old @trust.owed { @trust.owed == @rules.recovery }

  // New values start a calm period, and a source is only found frozen once that has passed.
  claim if old @latest is some(before) and sample.fingerprint != before.sample.fingerprint {
    @latest is some(after) and after.changed == now.instant
  }

  claim if @trust.fault is :frozen(_) and @trust.fault != old @trust.fault {
    old @latest is some(before)
      and sample.fingerprint == before.sample.fingerprint
      and now.instant - before.changed > @rules.calm
  }

  @tick(now.instant)
  before = @latest else return @begin(sample, now)
  if sample.fingerprint != before.sample.fingerprint {
    @take_change(sample, now)
  } else if is_update(sample, before.sample) {
    @take_steady(sample, before, now)
  } else if sample != before.sample {
    @latest = Latest { ..before, sample }
    @rewrites += 1
  }
}

// Says whether the source's program has gone round again, by the best evidence that the file has.
// So a new date doesn't count beside a stuck counter, or a new write beside a stuck date.
fn is_update(sample: Sample, before: Sample) -> Bool {
  if sample.counter is not none { return sample.counter != before.counter }
  if sample.stamp is not none { return sample.stamp != before.stamp }
  sample.modified != before.modified
}

// The first sample proves nothing, since a dead instrument leaves a file behind too.
fn Source.begin(edit self, sample: Sample, now: Now) {
  reading = Reading { value: sample.value, measured: measured_at(sample, now), is_dated: false }
  @accept(Latest { sample, reading, changed: now.instant }, :inconclusive, now.instant)
}

fn Source.take_change(edit self, sample: Sample, now: Now) {
  // After a silence, a program may start again with values that it had kept.
  is_dated = not @is_overdue(now.instant)
  reading = Reading { value: sample.value, measured: measured_at(sample, now), is_dated }
  @accept(Latest { sample, reading, changed: now.instant }, :moved, now.instant)
}

fn Source.take_steady(edit self, sample: Sample, before: Latest, now: Now) {
  span = now.instant - before.changed
  verdict: Verdict = if span > @rules.calm {
    :bad(:frozen(span))
  } else if sample.counter != before.sample.counter {
    :counted
  } else {
    :inconclusive
  }

  @accept(Latest { ..before, sample }, verdict, now.instant)
}

fn Source.accept(edit self, take latest: Latest, verdict: Verdict, now: Instant) {
  proved require verdict is :bad(_) or now - latest.changed <= @rules.calm

  // The update that ends a silence is late, so it isn't one of the good ones.
  is_late = @is_overdue(now)
  if @latest is not none { @rhythm.learn(now - @heard) }
  @latest = latest
  @heard = now
  @rewrites = 0
  if verdict is :bad(_) or not is_late { @trust.record(verdict, @rules.recovery) }
}

// The dates on and in a file can make its reading older than the time it was seen, never younger.
fn measured_at(sample: Sample, now: Now) -> Instant {
  claim result <= now.instant
  claim result <= now.instant - (now.wall - sample.modified)
  claim if sample.stamp is some(stamp) { result <= now.instant - (now.wall - stamp) }

  earliest = min(sample.modified, sample.stamp else sample.modified)
  now.instant - max(now.wall - earliest, 0s)
}
