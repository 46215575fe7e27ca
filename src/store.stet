// The state folder, which one watcher owns at a time.
import bytes
import file_details
import io
import xxh
import ./report { Report }
import ./station { Station }

// `is_watched` holds the lock for a moment, and so does a watcher that's stopping.
const lock_wait = 2s

pub unique type Store { folder: Path, lock: io.Lock? = none }

pub data AlreadyWatched {}
pub data Damaged {}

pub fn Store.open(folder: Path) -> Store {
  // Only a watcher keeps another from starting.
  claim if fails AlreadyWatched(_) { last is_watched returned true }

  var store = Store { folder }
  loop {
    store.hold(lock_wait) catch io.Error { reason: :busy, .. } {
      if is_watched(folder) { fail AlreadyWatched {} }
      Log.line("waiting for a reader to release the state folder")
      continue
    }

    return store
  }
}

// Says whether the folder is still the one that was locked, and hasn't been removed or replaced.
pub fn Store.is_held(self) -> Bool {
  @lock is some(lock)
    and file_details.metadata(@folder, follow: true) is some(present)
    and present.is_same_file(file_details.metadata_of(lock.file))
}

// The lock is on the folder itself, and Linux releases it however the watcher ends.
fn Store.hold(edit self, wait: Duration = 0s) {
  claim if succeeds { Store.is_held returned true or io.lock returned _ }

  if @is_held() { return }
  @lock = none
  io.make_folders(@folder)
  @lock = io.lock("{@folder}/", wait)
}

// Readers get a whole report or the one before. It isn't synced, since it expires within seconds.
pub fn Store.publish(edit self, report: Report) {
  claim before io.save(_, _, _) { Store.hold returned _ }

  @hold()
  io.save("{@folder}/readings.json", report.json(), durable: false)
}

pub fn Store.remember(edit self, station: Station) {
  claim before io.save(_, _, _) { Store.hold returned _ }

  @hold()
  io.save("{@folder}/memory", encode(station))
}

// A lookout is better off with a watcher that trusts nothing yet than with one that won't start.
pub fn Store.resume(self) -> Station? {
  claim if succeeds and result is none { recall returned none or recall failed Damaged }

  recall(@folder) catch Damaged {} {
    io.rename("{@folder}/memory", "{@folder}/memory.damaged")
    Log.line("the watcher's memory is damaged, so it's set aside, and every source starts again")
    none
  }
}

// Returns the station as it was last saved, or none if it never was.
pub fn recall(folder: Path) -> Station? {
  claim if succeeds and result is none { io.read failed io.Error { reason: :missing, .. } }

  saved = io.read("{folder}/memory") catch io.Error { reason: :missing, .. } { return none }
  decode(saved) else fail Damaged {}
}

// It starts with a checksum, since a station with a wrong bit often still decodes.
fn encode(station: Station) -> List<u8> {
  body = bytes.encode(station)
  concat([xxh.xxh64(body).le_bytes(), body])
}

// An earlier version's memory has no checksum. A damaged one doesn't pass for that, since it
// doesn't begin as a station does.
pub fn decode(saved: [u8]) -> Station? {
  has_checksum = saved.le64(0) is some(checksum) and checksum == xxh.xxh64(saved[8..])
  bytes.try_decode<Station>(if has_checksum { saved[8..] } else { saved })
}

pub fn is_watched(folder: Path) -> Bool {
  _lock = io.lock("{folder}/", 0s, shared: true) catch io.Error { reason: :busy, .. } {
    return true
  }

  false
}
