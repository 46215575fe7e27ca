import clock
import sim
import system { Disks, FakeDisk, FakeLog }
import unix { FakeWatch }
import ./sample { Value }

with Fs, Disk, Disks, FileInfo, FileControl = FakeDisk.new(),
  Watch = FakeWatch.new(),
  Log = FakeLog.new()

fn opened() -> Inbox {
  io.make_folders("in/tower")
  Inbox.open("in")
}

fn trouble(inbox: Inbox, file: Str) -> Text? {
  if inbox.read(file, Layout { value: "v" }, none) is :unreadable(problem) {
    problem.reason
  } else {
    none
  }
}

// Returns how long a wait for tower/a lasts, if `file` is saved 300 ms into it.
fn time_to_wake(edit inbox: Inbox, file: Path) -> Duration {
  sim.set_max_delay(0ms)
  start = Clock.monotonic()
  (waited, _) = tasks.all(
    () => {
      inbox.wait(["tower/a"])
      clock.since(start)
    },
    () => {
      _ = tasks.sleep(300ms)
      io.save(file, "1") catch e { panic("the save failed: {e}") }
    },
  )
  waited
}

test "a file is read, or else the reason is given" {
  inbox = opened()
  io.save("in/tower/a", `{"v":3}`)
  io.save("in/huge", " ".repeat(max_file_bytes) + "1")
  expect inbox.read("tower/a", Layout { value: "v" }, none) is :found(found)
    and found.value == Value.of(3.0)
  expect trouble(inbox, "b") == "no such file or folder"
  expect trouble(inbox, "tower") == "it's a folder"
  expect trouble(inbox, "huge") == "it's too large"
}

test "a write to an instrument's file ends the wait, and one to another file doesn't" {
  var inbox = opened()
  expect time_to_wake(edit inbox, "in/tower/a") == 300ms
  expect time_to_wake(edit inbox, "in/tower/b") == 1s
}

test "a folder that isn't there yet is polled, and then watched" {
  var inbox = Inbox.open("in")
  io.make_folders("in/tower")
  expect time_to_wake(edit inbox, "in/tower/a") == 1s and Log.lines.size == 1
  _ = tasks.sleep(1m)
  expect time_to_wake(edit inbox, "in/tower/a") == 300ms
}

test "a folder that's replaced is watched again" {
  var inbox = opened()
  io.rename("in", "old")
  io.make_folders("in/tower")
  for _ in 0..62 { inbox.wait(["tower/a"]) }
  expect time_to_wake(edit inbox, "in/tower/a") == 300ms
}
