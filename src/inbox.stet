// Reads the instruments' files, and waits for them to change.
import file_details
import file_watch { TreeWatch }
import io
import tasks
import ./quantity { Finding }
import ./sample { Correction, Layout, Unreadable }

// A summary is a few hundred bytes. This keeps a runaway program from stalling the watcher.
const max_file_bytes = 1 << 20

// Inotify says nothing of a network disk, a new mount or a silence, so the files are also polled.
const poll_interval = 1s
const shortest_wait = 50ms
const retry_interval = 1m

pub unique type Inbox {
  folder: Path,
  watch: TreeWatch? = none,
  next_try: MonotonicTime = MonotonicTime.distant_past(),  // to start a watch, if there's none
}

pub fn Inbox.open(folder: Path) -> Inbox {
  var inbox = Inbox { folder }
  inbox.start_watch()
  inbox
}

pub fn Inbox.read(self, file: Str, layout: Layout, correction: Correction?) -> Finding {
  path = @folder.inside(file) else return :unreadable(Unreadable { reason: "its name is invalid" })
  :found(read_sample(path, layout, correction)) catch failure {
    match failure {
      Unreadable(problem) => :unreadable(problem)
      io.Error(error) => :unreadable(Unreadable { reason: "{error.reason}" })
    }
  }
}

// The contents and the date come from one open file, so a rename can't mix two versions. Opening
// only regular files keeps a named pipe from hanging the watcher.
fn read_sample(path: Path, layout: Layout, correction: Correction?) -> sample.Sample {
  file = file_details.open_regular_file(path)
  (contents, stat) = file.fail_if_changed(() => (file.read_all(max_file_bytes), file.stat()))
  sample.parse(contents, stat.modified.moment(), layout, correction)
}

// Returns once one of the files has been written, or it's time to poll them.
pub fn Inbox.wait(edit self, files: [Text]) {
  if @watch is none and Clock.monotonic() >= @next_try { @start_watch() }
  tasks.limit_waits(poll_interval, () => {
    // A program that writes without pause mustn't keep the watcher spinning.
    _ = tasks.sleep(shortest_wait)
    if not @wait_for_write(files) { _ = tasks.sleep(forever) }
  })
}

fn Inbox.start_watch(edit self) {
  @next_try = Clock.monotonic() + retry_interval
  @watch = file_watch.watch_tree(@folder, []) catch e {
    if e.reason is not :canceled {
      Log.line("write events are unavailable, so files are only polled: {e}")
    }

    none
  }
}

// Returns false if there's no watch, or the wait was cut short.
fn Inbox.wait_for_write(edit self, files: [Text]) -> Bool {
  loop {
    edit watch = @watch else return false
    changes = watch.next() catch _ {
      // The folder has gone, or the system has run out of watches. The next start says which.
      @watch = none
      return false
    }

    for change in changes else return false {
      if change.kind is :events_lost { return true }
      is_finished = change.kind is :closed_after_write | :moved_here
      if is_finished and files.any(file => file.bytes == change.name) { return true }
    }
  }
}
