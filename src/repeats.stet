// Finds replayed loops in a source's values.
//
// A *repeat* is a run of changes that has happened before, in the same order and at the same pace.
// A coarse instrument that wavers between 41 and 42 makes long repeats by chance, and a camera's
// frame hash makes none. So each source is measured against its own record: the longest repeat that
// ended by itself. A repeat that's twice as long, and a little more, is a loop.
//
// Pace is no guide to a logger whose steps are uneven. So three laps of the same values in the same
// order are a loop too, if there are too many values for chance, and it's too quick for weather.
// And once a loop is caught, its order is remembered until the source has left it.
import bytes { Bytes }
import ./lap { Lap }
import ./timeline { Instant }

const changes_kept = 2048  // This is more than a day of changes, at one a minute.
const shortest_loop = 6

// Even before there's a record, two values may well take turns by chance.
const shortest_flicker = 16
const longest_compared = 128

const laps_in_a_loop = 3
const fewest_values_in_a_lap = 5
const slowest_loop = 24h  // for all of its laps

// After some updates are missed, the pace of this many changes is unknown.
const unpaced_changes = 2

type Change {
  fingerprint: u64,
  waited: Int,            // how many steady updates came just before it
  first_seen: Instant,    // when these values were first measured, even if that change is forgotten
  ended_by_chance: Int,   // the length of the repeat that this change broke, unless that was a loop
  seen: Instant? = none,  // when the watcher saw it, which an earlier version didn't keep
}

pub type Likelihood =
  | ordinary  // Chance has made repeats this long.
  | suspect   // It beats the record or follows a loop, so it may be one.
  | looping

pub data Repeat { length: Int, likelihood: Likelihood, first_seen: Instant }

// Steady updates are only counted, so no calm can look like a loop.
pub type History {
  changes: List<Change> = [],
  waited: Int = 0,
  open_repeat: Int = 0,     // the length of the repeat that's under way, or 0 if it's a loop
  since_loop: Int? = none,  // the changes since a loop broke, while it may still be going round
  caught: Lap? = none,      // the loop that the source is in, until it has left it
}

pub Change is Bytes
pub History is Bytes

pub fn History.new() -> History { History {} }

pub fn History.latest_values(self) -> u64? { @changes.last()?.fingerprint }

pub fn History.add_steady(edit self) { @waited += 1 }

// A loop that's broken by the watcher's absence hasn't ended, by chance or otherwise.
pub fn History.note_absence(edit self) {
  if edit @caught is some(lap) { lap.note_absence() }
  if @since_loop is none { return }
  @since_loop = 0
  @open_repeat = 0
}

// Remembers new values, and returns the repeat that they extend, whose length may be 0.
pub fn History.add_change(edit self, fingerprint: u64, measured: Instant, seen: Instant) -> Repeat {
  claim result.first_seen == min((old self).first_seen(fingerprint) else measured, measured)
  claim @first_seen(fingerprint) == result.first_seen

  // Values that a source has never given are never suspected.
  claim if not (old self).remembers(fingerprint) { result.likelihood is :ordinary }

  // A change that keeps to a caught loop's order is a loop, and so will the next such change be.
  claim if old @caught is some(before) and before.expects(fingerprint) {
    result.likelihood is :looping and @caught is some(lap) and lap.goes_on_from(before, fingerprint)
  }

  claim @latest_values() == fingerprint
  claim if @gone_back_to() is some(first) {
    first == result.first_seen and (old self).first_seen(fingerprint) is not none
  }

  // Other values may be forgotten, but never get another date.
  claim every other: u64 {
    if other != fingerprint and @first_seen(other) is some(first) {
      (old self).first_seen(other) == first
    }
  }

  // An earlier version didn't keep the lap of a loop that it had caught.
  if @caught is none and @since_loop == 0 { @caught = @replayed_lap(longest_repeat(@changes)) }

  earlier = @first_seen(fingerprint)
  first_seen = min(earlier else measured, measured)
  @changes.push(Change { fingerprint, waited: @waited, first_seen, ended_by_chance: 0, seen })
  echo = longest_repeat(@changes)
  length = echo.length
  if length <= @open_repeat { @changes[@changes.size - 1].ended_by_chance = @open_repeat }

  @since_loop = if earlier is none { none } else { @follow_loop(length) }
  var repeat = Repeat { length, likelihood: @likelihood(length), first_seen }
  if @follow_order(fingerprint, echo, seen) is some(kept) and repeat.likelihood is not :looping {
    repeat = Repeat { length: kept, likelihood: :looping, first_seen }
  }

  if repeat.likelihood is :looping { @since_loop = 0 }
  @waited = 0
  @open_repeat = if repeat.likelihood is :looping { 0 } else { length }
  if @changes.size > changes_kept { _ = @changes.remove(0) }
  repeat
}

// If the last change keeps to a caught loop's order or shows a new loop, returns how many in a row
// have been that loop's.
fn History.follow_order(edit self, fingerprint: u64, echo: Echo, seen: Instant) -> Int? {
  if edit @caught is some(lap) and lap.follow(fingerprint) { return lap.kept }
  if (@repeated_lap(seen) else @replayed_lap(echo)) is some(lap) {
    @caught = lap
    return lap.kept
  }

  if @caught?.is_left() == true { @caught = none }
  none
}

// Returns all that has come since the first time of a repeat, if that's long enough to be a loop.
fn History.replayed_lap(self, echo: Echo) -> Lap? {
  if @likelihood(echo.length) is :looping { @last_lap(echo.distance, echo.length) } else { none }
}

// Returns a lap that the last changes have gone round three times. Any will do for a source that's
// already caught, whose lap may have come from an earlier spell of the same loop.
fn History.repeated_lap(self, now: Instant) -> Lap? {
  claim if result is not none {
    any at in 0..@changes.size - 1 {
      @changes[at].fingerprint == @changes[@changes.size - 1].fingerprint
    }
  }

  var values = Set<u64>()
  for size in 1..=@changes.size / laps_in_a_loop {
    values.add(@changes[@changes.size - size].fingerprint)
    laps = @changes.last_items(laps_in_a_loop * size)
    is_telling = values.size >= fewest_values_in_a_lap and laps[0].came_since(now - slowest_loop)
    if (is_telling or @caught is not none) and goes_round(laps, size) {
      return @last_lap(size, laps.size - size)
    }
  }

  none
}

fn History.last_lap(self, size: Size, kept: Int) -> Lap {
  claim every values: u64 {
    if result.has(values) { @first_seen(values) is not none }
  }

  Lap.new(@changes.last_items(size).map(change => change.fingerprint), kept)
}

// Returns when these values were first measured, or none if they aren't remembered.
pub fn History.first_seen(self, fingerprint: u64) -> Instant? {
  @changes.last_where(change => change.fingerprint == fingerprint)?.first_seen
}

pub spec fn History.keeps_loop_of(self, before: History) -> Bool {
  if before.caught is some(earlier) { @caught is some(lap) and lap.stays_at(earlier) }
}

// A long lap may have values that are no longer among the last changes.
pub spec fn History.remembers(self, fingerprint: u64) -> Bool {
  @first_seen(fingerprint) is not none or (@caught is some(lap) and lap.has(fingerprint))
}

// Returns when the latest values were first measured, if an earlier change had them too.
pub fn History.gone_back_to(self) -> Instant? {
  last = try @changes.last()
  is_return = @changes[..@changes.size - 1].any(change => change.fingerprint == last.fingerprint)
  if is_return { last.first_seen } else { none }
}

// Counts a change since a loop, for as long as the changes since then are one repeat.
fn History.follow_loop(self, length: Int) -> Int? {
  count = 1 + try @since_loop
  if length >= count - unpaced_changes { count } else { none }
}

fn History.likelihood(self, length: Int) -> Likelihood {
  var record = 0
  for change in @changes { record = max(record, change.ended_by_chance) }
  values = Set.of(@changes.last_items(length).map(change => change.fingerprint))
  shortest = if values.size <= 2 { shortest_flicker } else { shortest_loop }
  if length >= min(2 * record + shortest, longest_compared) { return :looping }
  if length > record or @since_loop is not none { :suspect } else { :ordinary }
}

// The last `length` changes also came `distance` changes earlier.
data Echo { length: Size, distance: Size }

// The two runs may overlap, as they do once a short loop has gone round twice. Of several that are
// as long, it returns the earliest.
fn longest_repeat(changes: [Change]) -> Echo {
  claim if result.length > 0 {
    any at in 0..changes.size - 1 { changes[at].matches(changes[changes.size - 1]) }
  }

  last = changes.size - 1
  var longest = Echo { length: 0, distance: 0 }
  for end in 0..last {
    var length = 0
    while length <= end
        and length < longest_compared
        and changes[end - length].matches(changes[last - length]) {
      length += 1
    }

    if length > longest.length { longest = Echo { length, distance: last - end } }
  }

  longest
}

fn goes_round(changes: [Change], lap_size: Size) -> Bool {
  every at in lap_size..changes.size {
    changes[at].fingerprint == changes[at - lap_size].fingerprint
  }
}

// No change comes before its values were first measured.
fn Change.came_since(self, since: Instant) -> Bool { (@seen else @first_seen) >= since }

fn Change.matches(self, other: Change) -> Bool {
  @fingerprint == other.fingerprint and @waited == other.waited
}
