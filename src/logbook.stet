// A log on standard error that never waits for its reader.
import exec
import net
import system
import tasks

const max_unsent_lines = 1000

// A reader that's only slow gets this long for the last lines.
const last_wait = 1s

// The lines that the reader has had no room for.
type Backlog { lines: Deque<List<u8>> = Deque(), dropped: Int = 0 }
  claim @lines.size <= max_unsent_lines

// Once one line is dropped, so are all until the rest are sent, so the count marks a single gap.
fn Backlog.add(edit self, line: Str) {
  claim @lines.size + @dropped == old @lines.size + old @dropped + 1

  if @dropped > 0 or @lines.size == max_unsent_lines {
    @dropped += 1
  } else {
    @lines.push_back(concat([line, "\n"]))
  }
}

// Sends what it can by `write`, which returns how many bytes it took. Each line has a write of its
// own, so that it isn't mixed with another program's on the same pipe.
fn Backlog.send(edit self, write: fn([u8]) -> Size) {
  loop {
    if @lines.is_empty() {
      if @dropped == 0 { return }
      count = replace(edit @dropped, 0).with_noun("line", "lines")
      @add("dropped {count} while the log wasn't being read")
    }

    sent = write(@lines[0])
    if sent < @lines[0].size {
      @lines[0].remove_range(0, sent)
      return
    }

    _ = @lines.pop_front()
  }
}

pub port UnsentLog {
  // Sends the lines that there's room for by now, and returns whether that was all of them.
  retry() -> Bool
}

pub type Logbook { stream: net.ConnId?, backlog: Backlog = Backlog {} }

// If the system has no stream to give, as a simulated machine doesn't, the plain log is used.
pub fn Logbook.open() -> Logbook {
  Logbook { stream: if Exec.standard_stream(:error) is :ok(stream) { stream } else { none } }
}

pub Logbook is Log {
  forward is_enabled

  fn line(edit self, line: LogLine) {
    if @stream is none { return Log.line(line) }
    @backlog.add("{line}")
    _ = @retry()
  }

  fn record(edit self, record: system.LogRecord) { @line(record.text()) }
}

pub Logbook is UnsentLog {
  fn retry(edit self) -> Bool {
    stream = @stream else return true
    @backlog.send(bytes => if Net.write_some(stream, bytes) is :sent(count) { count } else { 0 })
    @backlog.lines.is_empty()
  }
}

pub fn finish() {
  tasks.uncanceled(last_wait, () => {
    while not UnsentLog.retry() and tasks.sleep(10ms) is :woke {}
  })
}
