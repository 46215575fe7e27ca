// Checks an update's counter and dates against the one before it, and against the real time.
import ./sample { Sample }
import ./timeline { Instant, Now }
import ./trust { Fault }

pub data Sighting { sample: Sample, at: Now }

// Says whether the source's program has gone round again, by the best evidence that the file has.
// So a new date doesn't count beside a stuck counter, or a new write beside a stuck date.
pub fn is_update(sample: Sample, before: Sample) -> Bool {
  if sample.counter is not none { return sample.counter != before.counter }
  if sample.stamp is not none { return sample.stamp != before.stamp }
  sample.modified != before.modified
}

// The dates on and in a file can make its reading older than the time it was seen, never younger.
pub fn Sighting.measured(self) -> Instant {
  claim result <= @at.instant
  claim result <= @at.instant - (@at.wall - @sample.modified)
  claim if @sample.stamp is some(stamp) { result <= @at.instant - (@at.wall - stamp) }

  // Nor is it any older than the oldest of them says.
  claim result == @at.instant
    or result == @at.instant - (@at.wall - @sample.modified)
    or (@sample.stamp is some(stamp) and result == @at.instant - (@at.wall - stamp))

  earliest = min(@sample.modified, @sample.stamp else @sample.modified)
  @at.instant - max(@at.wall - earliest, 0s)
}

// Says whether an update's dates are within `slack` of this machine's, and its counter has gone on.
pub spec fn Sighting.is_sound(self, before: Sighting?, slack: Duration) -> Bool {
  @at.wall - @sample.modified <= slack
    and (if @sample.stamp is some(stamp) { -slack <= @at.wall - stamp <= slack })
    and if @sample.counter is some(count) and before?.sample.counter is some(previous) {
      count > previous or (count == 0 and previous is 255 | 65_535 | 4_294_967_295)
    }
}

// Returns what's wrong with an update, if anything. Its dates may be off by `slack`.
pub fn Sighting.fault(self, before: Sighting?, slack: Duration) -> Fault? {
  claim if result is none { @is_sound(before, slack) }
  claim result is not some(:frozen(_) | :looping(_, _) | :outvoted)

  // A sound update has no fault, unless its clock went back.
  claim if result is not none and @is_sound(before, slack) {
    @sample.stamp is some(stamp) and before?.sample.stamp is some(previous) and stamp < previous
  }

  if before is some(previous) {
    found = counter_fault(@sample, previous.sample) else @pace_fault(previous, slack)
    if found is not none { return found }
  }

  @date_fault(slack)
}

fn counter_fault(sample: Sample, before: Sample) -> Fault? {
  count = try sample.counter
  previous = try before.counter
  if count == previous { return :counter_stuck(count) }
  has_wrapped = count == 0 and previous is 0xff | 0xffff | 0xffff_ffff
  if count < previous and not has_wrapped { :counter_back(previous, count) } else { none }
}

fn Sighting.pace_fault(self, before: Sighting, slack: Duration) -> Fault? {
  stamp = try @sample.stamp
  advance = stamp - try before.sample.stamp
  span = @at.instant - before.at.instant

  // When this machine's date is set back, the programs on it rightly go back as far.
  date_change = (@at.wall - before.at.wall) - span
  if advance < min(date_change, 0s) { return :clock_back(-advance) }
  lag = @at.wall - stamp
  if lag > slack and 0s <= advance < span / 2 { :clock_crawls(advance, span, lag) } else { none }
}

fn Sighting.date_fault(self, slack: Duration) -> Fault? {
  file_age = @at.wall - @sample.modified
  if file_age > slack { return :old_file(file_age) }
  lag = @at.wall - try @sample.stamp
  if lag > slack { :clock_behind(lag) } else if lag < -slack { :clock_ahead(-lag) } else { none }
}
