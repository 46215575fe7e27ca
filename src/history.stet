// Remembers a source's exact values, and judges whether each change to them is part of a loop.
//
// There are three signs of one. An exact repeat may be too long for chance, or the same lap may
// come three times at any pace, and repeats.stet finds both. After either, a change that keeps to
// the loop's order is a sign by itself, which loop_state.stet follows.
part history_upgrade

import bytes { Bytes }
import ./lap { Lap }
import ./loop_state { LoopState }
import ./repeats { Change, Likelihood, Repeat }
import ./timeline { Instant }
import ./trust { Fault }

const changes_kept = 2048  // This is more than a day of changes, at one a minute.

// What the history makes of a change. `first_seen` is when its values were first measured.
pub data Assessment { likelihood: Likelihood, first_seen: Instant }

pub fn Assessment.fault(self, now: Instant) -> Fault? {
  if @likelihood is :looping(replayed) { :looping(replayed, now - @first_seen) } else { none }
}

// Steady updates are only counted, so no calm can look like a loop.
pub type History {
  changes: List<Change> = [],
  waited: Int = 0,         // how many steady updates have come since the last change
  repeat_length: Int = 0,  // of the exact repeat that the last change extended
  loop_state: LoopState = LoopState.new(),
}

pub fn History.new() -> History { History {} }

pub fn History.latest_values(self) -> u64? { @changes.last()?.fingerprint }

pub fn History.add_steady(edit self) { @waited += 1 }

pub fn History.note_absence(edit self) { @loop_state.note_absence() }

// Remembers a change of values. With `never_repeats`, any return to earlier ones is a loop, though
// not one with an order to follow.
pub fn History.add_change(
  edit self,
  fingerprint: u64,
  measured: Instant,
  seen: Instant,
  never_repeats: Bool = false,
) -> Assessment {
  claim result.first_seen == min((old self).first_seen(fingerprint) else measured, measured)
  claim @first_seen(fingerprint) == result.first_seen

  // Values that a source has never given are never suspected.
  claim if not (old self).remembers(fingerprint) { result.likelihood is :ordinary }

  // A change that keeps to a caught loop's order is a loop, and so will the next such change be.
  claim if old @loop_state.lap is some(before) and before.expects(fingerprint) {
    result.likelihood is :looping(_)
      and @loop_state.lap is some(lap)
      and lap.goes_on_from(before, fingerprint)
  }

  claim @latest_values() == fingerprint
  claim if @gone_back_to() is some(first) {
    first == result.first_seen and (old self).first_seen(fingerprint) is not none
  }

  // Other values may be forgotten, but never get another date.
  claim every other: u64 {
    if other != fingerprint and @first_seen(other) is some(first) {
      (old self).first_seen(other) == first
    }
  }

  @recover_lap()
  earlier = @first_seen(fingerprint)
  first_seen = min(earlier else measured, measured)
  repeat = @append(Change { fingerprint, waited: @waited, first_seen, ended_by_chance: 0, seen })
  found = @judge(fingerprint, repeat, seen, is_familiar: earlier is not none)
  if @changes.size > changes_kept { _ = @changes.remove(0) }

  is_forbidden = never_repeats and earlier is not none and found is not :looping(_)
  Assessment { likelihood: if is_forbidden { :looping(repeat.length) } else { found }, first_seen }
}

// Returns the exact repeat that the change extends. One that it ends was chance, unless it was a
// loop's.
fn History.append(edit self, change: Change) -> Repeat {
  @changes.push(change)
  @waited = 0
  repeat = repeats.longest(@changes)
  if repeat.length <= @repeat_length and not @loop_state.is_unbroken() {
    @changes[@changes.size - 1].ended_by_chance = @repeat_length
  }

  @repeat_length = repeat.length
  repeat
}

// Judges the change that has just been appended.
fn History.judge(
  edit self,
  fingerprint: u64,
  repeat: Repeat,
  seen: Instant,
  is_familiar: Bool,
) -> Likelihood {
  of_repeat = repeats.likelihood(@changes, repeat)
  in_order = @loop_state.follow(fingerprint) else @catch_loop(repeat, of_repeat, seen)
  if in_order is some(kept) {
    return if of_repeat is :looping(_) { of_repeat } else { :looping(kept) }
  }

  @loop_state.note_break(is_familiar, repeat.length)
  if @loop_state.is_suspected() { :suspect } else { of_repeat }
}

// If the last changes show a new loop, remembers its lap, and returns how many have replayed it.
fn History.catch_loop(edit self, repeat: Repeat, of_repeat: Likelihood, now: Instant) -> Int? {
  is_caught = @loop_state.lap is not none
  lap = if repeats.size_of_three_laps(@changes, now, is_caught) is some(size) {
    @last_lap(size, kept: (repeats.laps_in_a_loop - 1) * size)
  } else if of_repeat is :looping(_) {
    @lap_of_exact_repeat(repeat)
  } else {
    return none
  }

  @loop_state.enter(lap)
  lap.kept
}

// The lap is all that has come since the repeat's first time.
fn History.lap_of_exact_repeat(self, repeat: Repeat) -> Lap {
  @last_lap(repeat.distance, kept: repeat.length)
}

fn History.last_lap(self, size: Size, kept: Int) -> Lap {
  claim every values: u64 {
    if result.has(values) { @first_seen(values) is not none }
  }

  Lap.new(@changes.last_items(size).map(change => change.fingerprint), kept)
}

// Returns when these values were first measured, or none if they aren't remembered.
pub fn History.first_seen(self, fingerprint: u64) -> Instant? {
  @changes.last_where(change => change.fingerprint == fingerprint)?.first_seen
}

pub spec fn History.keeps_loop_of(self, before: History) -> Bool {
  if before.loop_state.lap is some(earlier) {
    @loop_state.lap is some(lap) and lap.stays_at(earlier)
  }
}

// A long lap may have values that are no longer among the last changes.
pub spec fn History.remembers(self, fingerprint: u64) -> Bool {
  @first_seen(fingerprint) is not none or (@loop_state.lap is some(lap) and lap.has(fingerprint))
}

// Returns when the latest values were first measured, if an earlier change had them too.
pub fn History.gone_back_to(self) -> Instant? {
  last = try @changes.last()
  is_return = @changes[..@changes.size - 1].any(change => change.fingerprint == last.fingerprint)
  if is_return { last.first_seen } else { none }
}
