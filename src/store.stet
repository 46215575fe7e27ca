// The state folder, which one watcher owns at a time.
import bytes
import io
import xxh
import ./report { Report }
import ./station { Station }

// `is_watched` holds the lock for a moment, which mustn't keep a watcher from starting.
const lock_wait = 2s

pub unique type Store { folder: Path, _lock: io.Lock }

pub data AlreadyWatched {}
pub data Damaged {}

// The lock is on the folder itself, and Linux releases it however the watcher ends.
pub fn Store.open(folder: Path) -> Store {
  io.make_folders(folder)
  lock = io.lock("{folder}/", lock_wait) catch io.Error { reason: :busy, .. } {
    fail AlreadyWatched {}
  }

  Store { folder, _lock: lock }
}

// Readers get a whole report or the one before. It isn't synced, since it expires within seconds.
pub fn Store.publish(self, report: Report) {
  io.save("{@folder}/readings.json", report.json(), durable: false)
}

pub fn Store.remember(self, station: Station) { io.save("{@folder}/memory", encode(station)) }

// A lookout is better off with a watcher that trusts nothing yet than with one that won't start.
pub fn Store.resume(self) -> Station? {
  claim if succeeds and result is none { recall returned none or recall failed Damaged }

  recall(@folder) catch Damaged {} {
    io.rename("{@folder}/memory", "{@folder}/memory.damaged")
    Log.line("the watcher's memory is damaged, so it's set aside, and every source starts again")
    none
  }
}

// Returns the station as it was last saved, or none if it never was.
pub fn recall(folder: Path) -> Station? {
  claim if succeeds and result is none { io.read failed io.Error { reason: :missing, .. } }

  saved = io.read("{folder}/memory") catch io.Error { reason: :missing, .. } { return none }
  decode(saved) else fail Damaged {}
}

// It starts with a checksum, since a station with a wrong bit often still decodes.
fn encode(station: Station) -> List<u8> {
  body = bytes.encode(station)
  concat([xxh.xxh64(body).le_bytes(), body])
}

// An earlier version's memory has no checksum. A damaged one doesn't pass for that, since it
// doesn't begin as a station does.
pub fn decode(saved: [u8]) -> Station? {
  has_checksum = saved.le64(0) is some(checksum) and checksum == xxh.xxh64(saved[8..])
  bytes.try_decode<Station>(if has_checksum { saved[8..] } else { saved })
}

pub fn is_watched(folder: Path) -> Bool {
  _lock = io.lock("{folder}/", 0s, shared: true) catch io.Error { reason: :busy, .. } {
    return true
  }

  false
}
