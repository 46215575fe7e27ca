type Burst = Int where 0 <= it <= 1500

// Has the reader take up to `room` bytes.
fn Backlog.read(edit self, edit log: List<u8>, room: Size) {
  end = log.size + room
  @send(bytes => {
    taken = bytes.first_items(end - log.size)
    log.extend(taken)
    taken.size
  })
}

test "however it's read, each line comes whole and in order, or is counted in its place" (
  rounds: [(Burst, u16); 6],
) {
  var backlog = Backlog {}, log = List<u8>(), written = 0
  for (burst, room) in rounds {
    for _ in 0..burst {
      backlog.add("line {written}")
      written += 1
    }

    backlog.read(edit log, room)
  }

  backlog.read(edit log, 1 << 20)
  var next = 0
  for line in log.utf8_lossy().lines() {
    if line.strip_prefix("dropped ") is some(rest) {
      next += rest.cut(' ').0.replace(",", "").to_int() else panic("it has a count")
    } else {
      expect line == "line {next}"
      next += 1
    }
  }

  expect next == written
}

test "a thousand lines wait for the reader, and the next is dropped" {
  var backlog = Backlog {}, log = List<u8>()
  for _ in 0..1001 { backlog.add("x") }
  backlog.read(edit log, 1 << 20)
  expect log.utf8_lossy() == "x\n".repeat(1000) + "dropped 1 line while the log wasn't being read\n"
}
