// When an outvoted source may come back, as a reader of the report sees it.
import ./tower { Tower }

const names: List<Text> = ["a", "b", "c", "d"]

fn wind_config(count: Size) -> Text {
  source = `{"name":"NAME","file":"NAME","value":"v","counter":"n","calm":"2h"}`
  sources = names[..count].map(name => source.replace("NAME", name)).join(",")
  `{"quantities":[{"name":"wind","tolerance":10,"sources":[` + sources + "]}]}"
}

// Returns a value near `level` that no source has written yet.
fn Tower.near(self, level: F64) -> F64 { level + F64(@count + 1) / 1000.0 }

fn Tower.write_each(edit self, values: [F64?]) {
  for index, value in values {
    if value is some(speed) { @write(names[index], "\"v\":{speed},\"gust\":0") }
  }
}

fn Tower.blow(edit self, values: [F64?]) {
  @watch_for_a_minute()
  @write_each(values)
  @look()
}

fn Tower.waver(edit self, levels: [F64]) {
  for _ in 0..10 { @blow(levels.map(level => some(@near(level)))) }
}

// Returns sources of which the first wavers near 111, and is outvoted by the rest, near 11.
fn outvoted(count: Size = 3) -> Tower {
  var tower = Tower.new(wind_config(count))
  tower.waver([111.0, 11.0, 11.0, 11.0][..count])
  expect tower.source().fault == "outvoted"
  tower
}

test "an outvoted source stays out after a long stop or a reboot, until it agrees" {
  var tower = outvoted()
  (stop, has_rebooted) = each((30m, false), (30m, true), (1m, true))
  tower.pass(stop)
  if has_rebooted { tower.reboot() }
  tower.write_each([tower.near(111.0), 11.0, 11.0])
  tower.restart()
  for minute in 1..=20 {
    tower.blow([tower.near(111.0), 11.0, 11.0])
    expect tower.source().updates_needed == 3
    expect if minute >= 3 { tower.quantity().is_live and tower.quantity().source == "b" }
  }

  expect tower.source().remarks[1..] == [
    "it was outvoted, so it earns nothing while two others agree and none agrees with it",
    "needs 3 good updates",
  ]

  for (speed, shown) in [(12.0, "b"), (13.0, "b"), (12.5, "a")] {
    tower.blow([speed, 11.0, 11.0])
    expect tower.quantity().is_live and tower.quantity().source == shown
  }
}

test "peers that never return can't keep it out" {
  var tower = outvoted()
  tower.pass(30m)
  tower.write_each([tower.near(111.0)])
  tower.restart()
  for update in 1..=3 {
    tower.blow([tower.near(111.0)])
    expect tower.source().updates_needed == 3 - update
  }

  expect tower.quantity().is_live and tower.quantity().source == "a"
}
