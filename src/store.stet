// The state folder, which one watcher owns at a time.
import io
import ./report { Report }

const lock_wait = 2s

pub unique type Store { folder: Path, _lock: io.Lock }

pub data AlreadyWatched {}

// The lock is on the folder itself, and Linux releases it however the watcher ends.
pub fn Store.open(folder: Path) -> Store {
  io.make_folders(folder)
  lock = io.lock("{folder}/", lock_wait) catch io.Error { reason: :busy, .. } {
    fail AlreadyWatched {}
  }

  Store { folder, _lock: lock }
}

// Readers get a whole report or the one before. It isn't synced, since it expires within seconds.
pub fn Store.publish(self, report: Report) {
  io.save("{@folder}/readings.json", report.json(), durable: false)
}
