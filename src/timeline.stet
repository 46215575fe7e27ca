// The watcher's own clock, by which every age is measured.
import bytes { Bytes }

// The time since the watcher's first run. It never goes back, and setting the date doesn't move it.
pub type Instant = Duration

pub data Now { instant: Instant, wall: Moment }

// What the machine's clocks say.
pub data Clocks {
  boot_id: Text,         // Linux picks a new one each time that it starts
  since_boot: Duration,  // which counts the time spent suspended
  wall: Moment,
}

pub type Timeline { pub readonly clocks: Clocks, pub readonly instant: Instant }

pub Timeline is Bytes

pub fn Timeline.new(clocks: Clocks) -> Timeline { Timeline { clocks, instant: 0s } }

pub fn Timeline.now(self) -> Now { Now { instant: @instant, wall: @clocks.wall } }

pub fn Timeline.is_same_boot(self, clocks: Clocks) -> Bool {
  clocks.boot_id == @clocks.boot_id and clocks.since_boot >= @clocks.since_boot
}

pub fn Timeline.advance(edit self, clocks: Clocks) {
  claim @clocks == clocks
  claim @instant >= old @instant

  // Until the machine restarts, the date has no say in how much time has passed.
  claim if clocks.boot_id == old @clocks.boot_id and clocks.since_boot >= old @clocks.since_boot {
    @instant == old @instant + (clocks.since_boot - old @clocks.since_boot)
  }

  @instant += if @is_same_boot(clocks) {
    clocks.since_boot - @clocks.since_boot
  } else {
    // Only the date spans a reboot, and a machine with no clock battery wakes in the past.
    max(clocks.wall - @clocks.wall, max(clocks.since_boot, 0s))
  }

  @clocks = clocks
}
