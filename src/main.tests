// These tests run the real main on a simulated machine. The scripts in test/ use a real one.
import json
import tasks
import time
import unix
import server/scenarios {
  CommandResult, HostProcess, read_file, run_command, start_command, wait, write_file,
}
import ./timeline { Clocks }

const boot_id = "/proc/sys/kernel/random/boot_id"
const watch_command = "watch --config lookout.json --instruments in --state state"

// `mast` has any more settings for the mast, each with a comma after it.
fn wind_config(calm: Str = "50s", mast: Str = "") -> Text {
  """
    \{"quantities":[\{"name":"wind","unit":"km/h","sources":[
      \{"name":"mast",{mast}"file":"mast","value":"v","counter":"n","clock":"t","calm":"{calm}"},
      \{"name":"roof","file":"roof","value":"v","counter":"n","clock":"t","calm":"{calm}"}]}]}
    """
}

fn with_machine(config: Str = wind_config(), scene: fn()) {
  files: [(Str, [u8])] = [("lookout.json", config), (boot_id, "first\n"), ("in/notes", "")]
  scenarios.run(main, autostart: false, files: files, scene)
}

// Plays a scene that opens with a watcher running, ten seconds after both sources earned its trust.
// The mast reads 4.
fn with_watcher(config: Str = wind_config(), scene: fn(HostProcess, edit Programs)) {
  with_machine(config, () => {
    process = start_command(watch_command)
    var programs = Programs {}
    programs.run(4)
    scene(process, edit programs)
  })
}

// The programs of both instruments, which write every ten seconds.
data Programs { count: Int = 0 }

fn Programs.write(edit self, mast: Int, roof: Int) {
  @count += 1
  for (name, value) in [("mast", mast), ("roof", roof)] {
    fields = json.object().put("v", value).put("n", @count).put("t", time.format(Clock.now()))
    write_file("in/{name}", fields.finish())
  }
}

// The roof always has a new value, of 100 more than the count. So does the mast, unless it's stuck.
fn Programs.run(edit self, rounds: Int, stuck_at: Int? = none) {
  for _ in 0..rounds {
    count = @count + 1
    @write(stuck_at else count, 100 + count)
    wait(10s)
  }
}

// Returns what the published file says of the wind.
fn published() -> Text {
  document = json.parse(read_file("state/readings.json") else "")
  wind = document.at("quantities").item(0)
  state = if wind.at("is_live").bool() { "live" } else { "not live" }
  "{wind.at("reading").at("value").int()} from {wind.at("source").text()}, {state}"
}

fn published_age() -> Duration {
  document = json.parse(read_file("state/readings.json") else "")
  Clock.now()
    - time.Timestamp.parse(document.at("quantities").item(0).at("reading").at("measured_at").text())
      .moment()
}

test "a mast that freezes under new dates is replaced by its spare, and earns its way back"
    with scenarios {
  with_watcher((process, edit programs) => {
    expect published() == "4 from mast, live"
    programs.run(4, stuck_at: 4)
    expect published() == "4 from mast, live" and 49s <= published_age() <= 51s
    programs.run(2, stuck_at: 4)
    expect published() == "110 from roof, live"
    programs.run(2)
    expect published() == "112 from roof, live"
    programs.run(1)
    expect published() == "13 from mast, live"

    log = process.stderr()
    expect log.contains("wind/mast: distrusted, frozen (its values were frozen for")
    expect log.contains("wind: live from roof (mast is distrusted)")
  })
}

test "when every program stops, the last reading is published as not live" with scenarios {
  with_watcher((process, edit _) => {
    wait(30s)
    expect published().ends_with(", not live") and 39s <= published_age() <= 41s
    expect process.stderr().contains("wind: not live")
  })
}

test "a full disk is logged once, and the watch goes on" with scenarios {
  with_watcher((process, edit programs) => {
    scenarios.set_disk_fault(:full)
    wait(12s)
    scenarios.set_disk_fault(:ok)
    programs.run(1)
    expect published() == "5 from mast, live"
    expect process.stderr().count("can't write") == 1 and process.stderr().contains("written again")
  })
}

test "a second watcher is refused, and the first says when it has stopped" with scenarios {
  with_machine(() => {
    process = start_command(watch_command)
    wait(1s)
    expect run_command(watch_command)
      == CommandResult { exit_code: 2, stderr: "lookout: another watcher is using state\n" }
    process.signal(:term)
    expect process.wait_for_exit(1s) == 0
    expect read_file("state/readings.json") is some(text) and text.contains(`"is_watching":false`)
  })
}

test "a config that's missing or wrong stops the watcher from starting" with scenarios {
  with_machine(wind_config(calm: "soon"), () => {
    refused = run_command(watch_command)
    expect refused.exit_code == 2
    expect refused.stderr.contains(`"quantities[0].sources[0].calm": must be a length of time`)
    scenarios.remove_file("lookout.json")
    expect run_command(watch_command) == CommandResult {
      exit_code: 2,
      stderr: "lookout: \"lookout.json\": no such file or folder\n",
    }
  })
}

fn status() -> CommandResult { run_command("status --state state") }

// Returns the first table's row for the wind, with single spaces.
fn wind_row() -> Text {
  row = status().stdout.lines().first_where(line => line.starts_with("wind ")) else "none"
  row.words().list().join(" ")
}

test "status shows the true age when the watcher has been killed, whatever the date"
    with scenarios {
  with_machine(() => {
    expect status()
      == CommandResult { exit_code: 2, stderr: "lookout: no watcher has run in state\n" }
    process = start_command(watch_command)
    var programs = Programs {}
    programs.run(4)
    expect status().exit_code == 0 and wind_row() == "wind 4 km/h 10s live mast"
    expect run_command("status --state state --json").stdout.contains(`"is_live":true`)

    process.signal(:kill)
    wait(1s)
    expect status().exit_code == 1 and status().stdout.starts_with("THE WATCHER ISN'T RUNNING")
    wait(5m)
    scenarios.move_clock(-1h)
    expect wind_row() == "wind 4 km/h 5m11s NOT LIVE mast"
  })
}

test "a watcher that's interrupted or hung up on stops cleanly, and says so" with scenarios {
  signal = each(unix.SignalKind.int, :hup)
  with_watcher((process, edit _) => {
    process.signal(signal)
    expect process.wait_for_exit(1s) == 0
    expect read_file("state/readings.json") is some(text) and text.contains(`"is_watching":false`)
    expect status().exit_code == 1 and status().stdout.starts_with("THE WATCHER ISN'T RUNNING")
    as_json = run_command("status --state state --json")
    expect as_json.exit_code == 1 and as_json.stdout.contains(`"is_watching":false`)
  })
}

test "restarting the watcher neither clears a freeze nor costs a good source its trust"
    with scenarios {
  with_watcher((first, edit programs) => {
    programs.run(6, stuck_at: 4)
    first.signal(each(unix.SignalKind.kill, :term))
    _ = first.wait_for_exit(1s)
    _ = start_command(watch_command)
    programs.run(1, stuck_at: 4)
    expect published() == "111 from roof, live"
    programs.run(4, stuck_at: 4)
    expect status().stdout.contains("wind/mast  4 km/h    2m00s")
    expect status().stdout.contains("DISTRUSTED (frozen)")
  })
}

test "after a reboot, the old files aren't live until they've been updated" with scenarios {
  with_watcher((process, edit programs) => {
    process.signal(:kill)
    write_file(boot_id, "second\n")
    _ = start_command(watch_command)
    wait(1s)
    expect published().ends_with(", not live")
    programs.run(4)
    expect published() == "8 from mast, live"
  })
}

test "a damaged memory is set aside" with scenarios {
  with_machine(() => {
    write_file("state/memory", "nonsense")
    expect status().exit_code == 2 and status().stderr.contains("damaged")
    _ = start_command(watch_command)
    var programs = Programs {}
    programs.run(4)
    expect status().exit_code == 0 and read_file("state/memory.damaged") == "nonsense"
  })
}

test "people can ask for the status while the watcher starts and saves" with scenarios {
  with_watcher((first, edit programs) => {
    first.signal(:kill)
    simulate(only: [], () => {
      _ = tasks.all(
        () => {
          _ = start_command(watch_command)
          programs.run(1)
        },
        () => tasks.map_index(3, _ => { expect wind_row().ends_with(" live mast") }),
      )
    })

    expect status().exit_code == 0 and published() == "5 from mast, live"
  })
}

test "whatever fails as it saves, a frozen source isn't live again and keeps its age"
    with scenarios {
  with_watcher((first, edit programs) => {
    programs.run(6, stuck_at: 4)
    first.signal(:kill)
    programs.run(1, stuck_at: 4)
    simulate(() => {
      second = start_command(watch_command)
      wait(1s)
      second.signal(:kill)
    })

    _ = start_command(watch_command)
    programs.run(4, stuck_at: 4)
    document = json.parse(run_command("status --state state --json").stdout)
    mast = document.at("quantities").item(0).at("sources").item(0)
    expect mast.at("fault").text() == "frozen"
      and mast.at("reading").at("age_seconds").float() >= 119.0
  })
}

test "absurd dates and counts are faults, and don't stop the watcher" with scenarios {
  (date, count) = each(
    ("-62167219200", "9223372036854775807"),
    ("576460752303", "-9223372036854775808"),
    (`"0000-01-01T00:00:00Z"`, "0"),
  )
  with_watcher((process, edit programs) => {
    write_file("in/mast", `{"v":1e308,"n":` + count + `,"t":` + date + "}")
    wait(1s)
    expect published() == "104 from roof, live" and status().exit_code == 0
    programs.run(5)
    expect process.exit_code() is none and published() == "9 from mast, live"
  })
}

// Compares the mast with the roof, and starts the watcher.
fn start_comparing() -> HostProcess {
  compared = wind_config(calm: "20m").replace(`"sources"`, `"tolerance":10,"sources"`)
  write_file("lookout.json", compared)
  start_command(watch_command)
}

// Both read 26 to 30, and then the mast reads 0 while the roof goes on climbing. This returns just
// after the last writes.
fn Programs.ice_up(edit self, rounds: Int, gap: Duration) {
  for _ in 0..rounds {
    wait(gap - 500ms)
    speed = 26 + @count
    @write(if speed <= 30 { speed } else { 0 }, speed)
    wait(500ms)
  }
}

test "a mast that's stuck at zero isn't shown while its spare climbs to 50" with scenarios {
  with_machine(() => {
    process = start_comparing()
    var programs = Programs {}
    programs.ice_up(25, 1s)
    expect wind_row() == "wind 50 km/h 0s live roof (mast has stood still; mast disagrees)"
    expect published() == "50 from roof, live"
    expect process.stderr().contains("wind: live from roof (mast has stood still")
  })
}

test "a restart of the watcher doesn't lose count of the spare's changes" with scenarios {
  with_machine(() => {
    first = start_comparing()
    var programs = Programs {}
    programs.ice_up(8, 1m)
    first.signal(:kill)
    _ = start_command(watch_command)
    programs.ice_up(1, 1m)
    expect published() == "0 from mast, live"
    programs.ice_up(1, 1m)
    expect wind_row() == "wind 35 km/h 0s live roof (mast has stood still; mast disagrees)"
    expect published() == "35 from roof, live"
    expect read_file("state/readings.json") is some(text) and text.contains("mast has stood still")
  })
}

fn mast_owes(report: Str) -> Int {
  json.parse(report).at("quantities").item(0).at("sources").item(0).at("updates_needed").int()
}

test "a fault that has been published isn't forgotten in a crash" with scenarios {
  with_watcher((first, edit _) => {
    first.signal(:kill)
    write_file("in/mast", `{"v":5,"n":5,"t":0}`)
    simulate(only: [:crash], () => {
      second = start_command(watch_command)
      wait(1s)
      second.signal(:kill)
    })

    remembered = mast_owes(run_command("status --state state --json").stdout)
    expect remembered >= mast_owes(read_file("state/readings.json") else "")
  })
}

test "readings are still published while the memory can't be saved" with scenarios {
  with_watcher((process, edit programs) => {
    scenarios.remove_file("state/memory")
    write_file("state/memory/obstacle", "")
    programs.run(2)
    expect published() == "6 from mast, live" and process.stderr().count("can't write") == 1
  })
}

test "a reboot that loses the date doesn't lose the time that the watcher saw pass" with scenarios {
  (signal, least_age) = each((unix.SignalKind.term, 200s), (unix.SignalKind.kill, 140s))
  with_watcher((process, edit _) => {
    wait(191s)
    process.signal(signal)
    _ = process.wait_for_exit(1s)

    var station = store.decode(scenarios.read_file_bytes("state/memory") else [])
      else panic("the memory is whole")
    station.advance(Clocks { boot_id: "second", since_boot: 0s, wall: Moment.epoch() })
    reading = Report.of(station, true).quantities[0].reading else panic("the mast has written")
    expect least_age <= reading.age_seconds <= 202s and reading.may_be_older
  })
}

test "a new config is taken up at a restart, and a frozen source stays frozen" with scenarios {
  with_watcher(wind_config().replace(`"unit":"km/h",`, ""), (first, edit programs) => {
    programs.run(6, stuck_at: 4)
    first.signal(:kill)
    write_file("lookout.json", wind_config().replace(`"name":"mast"`, `"name":"pole"`))
    _ = start_command(watch_command)
    programs.run(5, stuck_at: 4)
    expect wind_row() == "wind 115 km/h 10s live roof (pole is distrusted)"
    expect status().stdout.contains("wind/pole  4 km/h    2m00s ")
  })
}

test "a silence is published within a poll, though the memory waits for its minute" with scenarios {
  with_watcher((_, edit _) => {
    memory = scenarios.read_file_bytes("state/memory")
    wait(20s)
    expect published() == "4 from mast, live"
    wait(3s)
    expect published().ends_with(", not live")
    expect scenarios.read_file_bytes("state/memory") == memory
  })
}

test "status says that a file is garbled, for as long as it is" with scenarios {
  with_watcher((_, edit programs) => {
    write_file("in/mast", "nonsense")
    wait(2s)
    expect status().stdout.contains("can't use mast: it isn't valid JSON")
    programs.run(1)
    expect not status().stdout.contains("can't use")
  })
}

test "a memory with a wrong digit doesn't show a reading that was never measured" with scenarios {
  with_machine(() => {
    process = start_command(watch_command)
    var programs = Programs {}
    programs.run(4, stuck_at: 1234)
    process.signal(:kill)

    memory = scenarios.read_file_bytes("state/memory") else panic("it has been saved")
    write_file("state/memory", memory.replace("1234", "9234"))
    expect wind_row() == "none" and status().stderr.contains("damaged")
  })
}

test "a state folder that's removed is made again, and still has one watcher" with scenarios {
  with_watcher((_, edit programs) => {
    scenarios.main_host().run_function(() => io.remove_tree("state") catch e { panic("{e}") })
    wait(6s)
    expect status().exit_code == 0
    programs.run(1)
    expect status().exit_code == 0 and published() == "5 from mast, live"
    expect start_command(watch_command).wait_for_exit(5s) == 2
  })
}

test "values that came while their file couldn't be read may be older than it" with scenarios {
  with_watcher((_, edit programs) => {
    write_file("in/mast", `{"v":77,"humidity":NaN}`)
    wait(10s)
    programs.run(1, stuck_at: 77)
    expect wind_row() == "wind 77 km/h 10s+ live mast"
  })
}

test "values that came while another file's read hung may be older than theirs" with scenarios {
  with_watcher((_, edit _) => {
    scenarios.set_disk_fault(:stalled("in/roof"))
    for count in 5..=6 {
      wait(8s)
      write_file("in/mast", `{"v":77,"n":` + "{count},\"t\":\"{Clock.now()}\"}")
    }

    scenarios.set_disk_fault(:ok)
    wait(2.5s)
    expect wind_row() == "wind 77 km/h 2s+ live mast"
  })
}

type Blindness = garbled | missing | own_read_hangs | other_read_hangs | watcher_is_killed

test "however the watcher loses sight of a file, an age is the true one or has a +" with scenarios {
  blindness = each(Blindness.all)
  span = each(6s, 15s, 25s)
  with_machine(() => {
    process = start_command(watch_command)
    var programs = Programs {}
    programs.run(3)
    programs.write(4, 104)
    wait(2s)
    match blindness {
      :garbled | :missing => {}
      :own_read_hangs => scenarios.set_disk_fault(:stalled("in/mast"))
      :other_read_hangs => scenarios.set_disk_fault(:stalled("in/roof"))
      :watcher_is_killed => process.signal(:kill)
    }

    wait(2s)
    measured = Clock.now()
    match blindness {
      :garbled => write_file("in/mast", `{"v":77,`)
      :missing => scenarios.remove_file("in/mast")
      else => programs.write(77, 177)
    }

    wait(span)
    programs.write(77, 177)
    scenarios.set_disk_fault(:ok)
    if blindness is :watcher_is_killed { _ = start_command(watch_command) }
    wait(3s)
    expect published() == "77 from mast, live"
    expect published_age() >= Clock.now() - measured or wind_row().contains("+")

    programs.run(1, stuck_at: 78)
    expect wind_row() == "wind 78 km/h 10s live mast"
  })
}

test "a file that's only empty for a moment, as it's written, gets no +" with scenarios {
  with_watcher((_, edit programs) => {
    write_file("in/mast", "")
    wait(2s)
    programs.run(1)
    expect wind_row() == "wind 5 km/h 10s live mast"
  })
}

test "a frozen source stays frozen, and keeps its age, when it's given a clock" with scenarios {
  with_watcher(wind_config().replace(`"clock":"t",`, ""), (first, edit programs) => {
    programs.run(6, stuck_at: 4)
    first.signal(:kill)
    write_file("lookout.json", wind_config())
    _ = start_command(watch_command)
    programs.run(4, stuck_at: 4)
    expect published() == "114 from roof, live"
    expect status().stdout.contains("wind/mast  4 km/h    1m50s ")
  })
}

test "a status that stalls as it tries the lock isn't taken for a watcher" with scenarios {
  with_machine(() => {
    process = scenarios.main_host().run_function(() => {
      io.make_folders("state") catch e { panic("{e}") }
      _lock = io.lock("state/", shared: true) catch e { panic("{e}") }
      started = start_command(watch_command)
      wait(5s)
      started
    })

    var programs = Programs {}
    programs.run(4)
    expect process.exit_code() is none and status().exit_code == 0
  })
}

test "never_repeats has to be true or false" with scenarios {
  with_machine(wind_config().replace(`"calm"`, `"never_repeats":"yes","calm"`), () => {
    refused = run_command(watch_command)
    expect refused.exit_code == 2 and refused.stderr.contains("sources[0].never_repeats")
  })
}

test "a clock from before the year 0 is a missed update" with scenarios {
  date = each("-99999999999", "-576460752303")
  with_watcher((_, edit _) => {
    write_file("in/mast", `{"v":5,"n":5,"t":` + date + "}")
    wait(2s)
    expect published() == "4 from mast, live"
    expect status().stdout
      .contains("can't use mast: t isn't an RFC 3339 time or seconds since 1970")
  })
}

test "status exits with 1 if every sample has been out of range" with scenarios {
  with_machine(wind_config().replace(`"calm"`, `"min":0,"max":100,"calm"`), () => {
    process = start_command(watch_command)
    var programs = Programs {}
    programs.run(1, stuck_at: 101)
    expect status().exit_code == 1 and wind_row() == "wind - - NOT LIVE -"
    expect process.stderr().contains("wind/mast: distrusted, out_of_range (it gave 101")
  })
}

test "a new scale is published and in the status as soon as the watcher has started"
    with scenarios {
  with_watcher((first, edit programs) => {
    first.signal(:term)
    expect first.wait_for_exit(1s) == 0
    write_file("lookout.json", wind_config(mast: `"scale":10,`))
    _second = start_command(watch_command)
    wait(100ms)
    expect status().stdout.words().list().join(" ").contains("wind/mast 40 km/h 10s")
    expect read_file("state/readings.json") is some(text) and text.contains(`"value":40,`)
    expect published() == "104 from roof, live"
    programs.run(3)
    expect published() == "70 from mast, live" and wind_row() == "wind 70 km/h 10s live mast"

    write_file("in/mast", `{"v":1e308,"n":8,"t":0}`)
    wait(2s)
    expect status().stdout.contains("can't use mast: v is too large once it's corrected")
    expect published() == "70 from mast, live"
  })
}

test "a scale or an offset that's wrong stops the watcher from starting" with scenarios {
  (name, setting) = each(("scale", "0"), ("scale", `"3.6"`), ("offset", "true"))
  with_machine(wind_config(mast: "\"{name}\":{setting},"), () => {
    refused = run_command(watch_command)
    expect refused.exit_code == 2 and refused.stderr.contains("sources[0].{name}")
  })
}
