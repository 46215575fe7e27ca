// The watcher's own clock, by which every age is measured.
import bytes { Bytes }
import time

// The time since the watcher's first run. It never goes back, and setting the date doesn't move it.
pub type Instant = Duration

// The watcher reads each file every second, so after this long it may have missed a write.
pub const shortest_absence = 5s

// RFC 3339 only has the years 0 to 9999.
pub const first_date = Moment.from_ms(time.min_millis)
pub const last_date = Moment.from_ms(time.max_millis)

pub data Now { instant: Instant, wall: Moment }

// What the machine's clocks say.
pub data Clocks {
  boot_id: Text,         // Linux picks a new one each time that it starts
  since_boot: Duration,  // which counts the time spent suspended
  wall: Moment,
}

pub type Timeline { pub readonly clocks: Clocks, pub readonly instant: Instant }

pub Timeline is Bytes

pub fn Timeline.new(clocks: Clocks) -> Timeline { Timeline { clocks, instant: 0s } }

pub fn Timeline.now(self) -> Now { Now { instant: @instant, wall: @clocks.wall } }

pub fn Timeline.is_same_boot(self, clocks: Clocks) -> Bool {
  clocks.boot_id == @clocks.boot_id and clocks.since_boot >= @clocks.since_boot
}

pub spec fn Timeline.follows(self, before: Timeline, clocks: Clocks) -> Bool {
  passed = if before.has_rebooted(clocks) {
    max(max(clocks.wall - before.clocks.wall, clocks.since_boot), 0s)
  } else {
    // Until the machine restarts, the date has no say in how much time has passed.
    clocks.since_boot - before.clocks.since_boot
  }

  @clocks == clocks and @instant >= before.instant and @instant == before.instant + passed
}

pub spec fn Timeline.has_rebooted(self, clocks: Clocks) -> Bool {
  clocks.boot_id != @clocks.boot_id or clocks.since_boot < @clocks.since_boot
}

pub fn Timeline.advance(edit self, clocks: Clocks) {
  claim @follows(old self, clocks)

  @instant += if @is_same_boot(clocks) {
    clocks.since_boot - @clocks.since_boot
  } else {
    // Only the date spans a reboot, and a machine with no clock battery wakes in the past.
    max(clocks.wall - @clocks.wall, max(clocks.since_boot, 0s))
  }

  @clocks = clocks
}
