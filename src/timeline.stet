// The watcher's own clock, by which every age is measured.

// The time since the watcher's first run. It never goes back, and setting the date doesn't move it.
pub type Instant = Duration

pub data Now { instant: Instant, wall: Moment }
