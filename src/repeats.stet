// Searches a source's changes for a replay, which ends with the last of them.
//
// A *repeat* is a run of changes that has happened before, in the same order and at the same pace.
// A coarse instrument that wavers between 41 and 42 makes long repeats by chance, and a camera's
// frame hash makes none. So each source is measured against its own record: the longest repeat that
// ended by itself. A repeat that's twice as long, and a little more, is a loop.
//
// Pace is no guide to a logger whose steps are uneven. So three laps of the same values in the same
// order are a loop too, if there are too many values for chance, and it's too quick for weather.
import bytes { Bytes }
import ./timeline { Instant }

const shortest_loop = 6

// Even before there's a record, two values may well take turns by chance.
const shortest_flicker = 16
const longest_compared = 128

pub const laps_in_a_loop = 3
const fewest_values_in_a_lap = 5
const slowest_loop = 24h  // for all of its laps

pub data Change {
  fingerprint: u64,
  waited: Int,            // how many steady updates came just before it
  first_seen: Instant,    // when these values were first measured, even if that change is forgotten
  ended_by_chance: Int,   // the length of the repeat that this change broke, unless that was a loop
  seen: Instant? = none,  // when the watcher saw it, which an earlier version didn't keep
}

pub Change is Bytes

pub type Likelihood =
  | ordinary                // Chance has made repeats this long.
  | suspect                 // It beats the record or follows a loop, so it may be one.
  | looping(replayed: Int)  // That many changes in a row have been a replay.

// The last `length` changes also came `distance` changes earlier.
pub data Repeat { length: Size, distance: Size }

// The two runs may overlap, as they do once a short loop has gone round twice. Of several that are
// as long, it returns the earliest.
pub fn longest(changes: [Change]) -> Repeat {
  claim if result.length > 0 {
    any at in 0..changes.size - 1 { changes[at].matches(changes[changes.size - 1]) }
  }

  last = changes.size - 1
  var found = Repeat { length: 0, distance: 0 }
  for end in 0..last {
    var length = 0
    while length <= end
        and length < longest_compared
        and changes[end - length].matches(changes[last - length]) {
      length += 1
    }

    if length > found.length { found = Repeat { length, distance: last - end } }
  }

  found
}

// Measures a repeat against the longest that has ended by chance.
pub fn likelihood(changes: [Change], repeat: Repeat) -> Likelihood {
  var record = 0
  for change in changes { record = max(record, change.ended_by_chance) }
  values = Set.of(changes.last_items(repeat.length).map(change => change.fingerprint))
  shortest = if values.size <= 2 { shortest_flicker } else { shortest_loop }
  if repeat.length >= min(2 * record + shortest, longest_compared) {
    return :looping(repeat.length)
  }

  if repeat.length > record { :suspect } else { :ordinary }
}

// Returns the size of a lap that the last changes have gone round three times. Any will do for a
// source that's already caught, whose lap may have come from an earlier spell of the same loop.
pub fn size_of_three_laps(changes: [Change], now: Instant, is_caught: Bool) -> Size? {
  claim if result is not none {
    any at in 0..changes.size - 1 {
      changes[at].fingerprint == changes[changes.size - 1].fingerprint
    }
  }

  var values = Set<u64>()
  for size in 1..=changes.size / laps_in_a_loop {
    values.add(changes[changes.size - size].fingerprint)
    laps = changes.last_items(laps_in_a_loop * size)
    is_telling = values.size >= fewest_values_in_a_lap and laps[0].came_since(now - slowest_loop)
    if (is_telling or is_caught) and goes_round(laps, size) { return size }
  }

  none
}

fn goes_round(changes: [Change], lap_size: Size) -> Bool {
  every at in lap_size..changes.size {
    changes[at].fingerprint == changes[at - lap_size].fingerprint
  }
}

// No change comes before its values were first measured.
fn Change.came_since(self, since: Instant) -> Bool { (@seen else @first_seen) >= since }

fn Change.matches(self, other: Change) -> Bool {
  @fingerprint == other.fingerprint and @waited == other.waited
}
