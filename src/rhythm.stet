// Learns how often a source updates, and so how long a silence is too long.
import bytes { Bytes }

const gaps_kept = 16
const gaps_needed = 3
const beats_allowed = 3

// This covers the time that a busy machine may take to show a write to the watcher.
const scheduling_slack = 1s

pub type Rhythm { gaps: List<Duration> = [] }

pub Rhythm is Bytes

pub fn Rhythm.new() -> Rhythm { Rhythm {} }

pub fn Rhythm.learn(edit self, gap: Duration) {
  @gaps.push(gap)
  if @gaps.size > gaps_kept { _ = @gaps.remove(0) }
}

// Returns the usual time between updates. It's the upper quartile, which a few outages don't
// stretch, and which a program that writes twice in quick succession doesn't shrink.
pub fn Rhythm.beat(self) -> Duration? {
  if @gaps.size < gaps_needed { return none }
  @gaps.sorted()[@gaps.size * 3 / 4]
}

// Returns how long the source may go without an update. The limit keeps a source that's slowly
// dying from teaching the watcher to wait forever.
pub fn Rhythm.patience(self, limit: Duration) -> Duration {
  claim result <= limit

  beat = @beat() else return limit
  min(beat * beats_allowed + scheduling_slack, limit)
}
