// Plays drawn stories on sources with a noise, a range and a correction, through stops, reboots and
// new settings. Each report is held against the model, and against the harm that they mustn't do.
import random
import ./config
import ./model { Panel }
import ./report { SourceReport }
import ./tower { Tower, config_with, names }

type Behavior =
  | moving
  | drifting
  | wavering
  | steady
  | erring  // with an error code, whose details vary
  | looping
  | uncounted  // wavering or erring under the old count
  | detailing  // the same value with new details
  | silent

data Probe {
  noise: Int? = 2,
  low: Int? = 0,
  high: Int? = 100,
  never_repeats: Bool = false,
  correction: Text = "",
  error_code: Text = "101",  // besides -999
  level: Int = 50,
  detail: Int = 0,
  count: Int = 0,
}

fn Probe.draw_settings(edit self, edit rng: random.Rng) {
  @noise = [0, 1, 2, 2].get(rng.below(6))
  @low = [0, 0, min(@level, 100)].get(rng.below(4))
  @high = [100, 100, @level].get(rng.below(4))
  @never_repeats = @noise is none and rng.below(2) == 0
}

fn Probe.draw_correction(edit self, edit rng: random.Rng) {
  @error_code = ["101", "1e308"][rng.below(2)]
  @correction = [
    "",
    `"offset":-2,`,
    `"scale":0.5,"offset":25,`,
    `"scale":2,"offset":-50,`,
    `"scale":-1,"offset":100,`,
    `"scale":4,`,
  ][rng.below(6)]
}

fn Probe.settings(self) -> Text {
  var settings = "\"details\":[\"d\"],\"never_repeats\":{@never_repeats},{@correction}"
  for (name, setting) in [("noise", @noise), ("min", @low), ("max", @high)] {
    if setting is some(amount) { settings.add("\"{name}\":{amount},") }
  }

  settings
}

// Returns what its file holds next.
fn Probe.write(edit self, behavior: Behavior, edit rng: random.Rng) -> Text? {
  if behavior is :moving { @level = 35 + rng.below(30) }
  if behavior is :drifting { @level += 1 }
  if behavior is :detailing { @detail += 1 }
  value = match behavior {
    :silent => return none
    :wavering => @level + rng.below(3)
    :erring => [-999, -999, 101][rng.below(3)]
    :looping => @level + [0, 1, 5, 6, 7][@count % 5]
    :uncounted => [@level, @level + 1, -999][rng.below(3)]
    else => @level
  }

  if behavior is not :uncounted { @count += 1 }
  detail = @detail + if behavior is :erring { rng.below(2) } else { 0 }
  written = if behavior is :erring and value == 101 { @error_code } else { "{value}" }
  "\{\"v\":{written},\"d\":{detail},\"n\":{@count}}"
}

fn config_of(probes: [Probe]) -> Text {
  settings = probes.map(probe => probe.settings())
  config_with(settings.map(each => each[..]), tolerance: 10)
}

data Story {
  rng: random.Rng,
  probes: List<Probe>,
  tower: Tower,
  panel: Panel,
  recalibrates: Bool,
  faults: Set<Text> = Set(),
}

fn Story.new(seed: Int, count: Size, recalibrates: Bool) -> Story {
  probes = List.filled(count, Probe {})
  tower = Tower.new(config_of(probes))
  Story { rng: random.new(seed), probes, panel: tower.new_panel(), tower, recalibrates }
}

fn Story.check(edit self) {
  @tower.check_against(edit @panel)
  for index, source in @tower.quantity().sources {
    if source.fault is some(fault) { @faults.add(fault) }
    value = source.reading?.value.float() else continue
    expect if @probes[index].low is some(low) { value >= F64(low) }
    expect if @probes[index].high is some(high) { value <= F64(high) }
  }
}

fn Story.restart(edit self) {
  @tower.pass([0s, 10s, 30m][@rng.below(3)])
  if @rng.below(3) == 0 { @tower.reboot() }
  for edit probe in @probes {
    if @rng.below(2) == 0 { probe.draw_settings(edit @rng) }
    if @recalibrates and @rng.below(2) == 0 { probe.draw_correction(edit @rng) }
    if @rng.below(4) == 0 { probe.count = 0 }
  }

  before = @tower.quantity().sources
  @tower.config = config_of(@probes)
  @tower.restart()
  @panel.advance(@tower.clocks)
  for index, each in config.parse(@tower.config)[0].sources {
    @panel.judges[index].set_rules(each.rules)
    after = @tower.source(index)

    // An update that was too large for the old correction may count now, as of its file's date.
    if before[index].has_missed_update() and not after.has_missed_update() {
      (_, written) = @tower.files.get(after.name) else panic("it has written")
      expect if after.reading is some(reading) { reading.measured_at <= written }
      expect after.updates_needed >= each.rules.recovery - 1
    } else {
      expect after.is_no_younger_than(before[index])
      expect after.updates_needed >= before[index].updates_needed
    }
  }

  @check()
}

fn SourceReport.has_missed_update(self) -> Bool {
  @remarks.any(remark => remark.ends_with("too large once it's corrected"))
}

fn SourceReport.is_no_younger_than(self, before: SourceReport) -> Bool {
  (some(earlier), some(later)) = (before.reading, @reading) else return true
  later.measured_at <= earlier.measured_at
}

// Returns every fault that the story showed.
fn play(seed: Int, count: Size, recalibrates: Bool = false) -> Set<Text> {
  var story = Story.new(seed, count, recalibrates)
  for _ in 0..16 {
    if story.rng.below(3) == 0 { story.restart() }
    behaviors = List.filled_by(count, _ => Behavior.all.get(story.rng.below(12)) else :drifting)
    beat = [4s, 1m, 1m][story.rng.below(3)]
    for _ in 0..=story.rng.below(14) {
      story.tower.pass(beat)
      for index, behavior in behaviors {
        text = story.probes[index].write(behavior, edit story.rng) else continue
        story.tower.files[names[index]] = (text, story.tower.clocks.wall)
      }

      story.tower.look()
      story.check()
    }
  }

  story.faults
}

test "whatever the instruments and their settings do, each reading and verdict is the right one" (
  seed: Int,
) {
  for count in [1, 3] { _ = play(seed, count) }
}

test "however they're recalibrated, each reading and verdict is the right one" (seed: Int) {
  for count in [1, 3] { _ = play(seed, count, recalibrates: true) }
}

test "the stories reach each fault that the settings bear on" {
  recalibrates = each(false, true)
  var faults = Set<Text>()
  for seed in 0..20 { faults.add_all(play(seed, 3, recalibrates)) }
  expect faults.keys().sorted().join(" ")
    == "counter_back counter_stuck frozen looping out_of_range outvoted rebooted rewritten silent "
      + "unproven"
}

test "noise never delays the catching of a loop or a stuck counter" (seed: Int) {
  // Both sources read the same file.
  twins = config_of([Probe {}, Probe { noise: none }]).replace(`"file":"b"`, `"file":"a"`)
  var tower = Tower.new(twins), probe = Probe {}, rng = random.new(seed)
  for _ in 0..10 {
    behavior = Behavior.all.get(rng.below(12)) else :looping
    for _ in 0..=rng.below(20) {
      before = tower.source(1).fault
      tower.pass(1m)
      if probe.write(behavior, edit rng) is some(text) {
        tower.files["a"] = (text, tower.clocks.wall)
      }

      tower.look()
      fault = tower.source(1).fault
      if fault != before and fault is some("looping" | "counter_stuck") {
        expect tower.source(0).fault == fault and tower.source(0).updates_needed == 3
      }
    }
  }
}

test "however a dead instrument wavers, it only grows older, and is never live past its calm" (
  seed: Int,
) {
  var tower = Tower.new(config_of([Probe {}])), rng = random.new(seed)
  tower.give([20.0, 30.0, 40.0, 50.0])
  died = tower.clocks.wall
  for minute in 1..=40 {
    if rng.below(10) == 0 {
      if rng.below(2) == 0 { tower.reboot() }
      tower.restart()
    }

    tower.give([[48.0, 49.0, 50.0, 51.0, 52.0, -999.0][rng.below(6)]])
    expect tower.source().reading?.measured_at == died
    expect if minute > 10 {
      tower.source().updates_needed == 3
    } else {
      tower.source().fault != "frozen"
    }
  }
}
