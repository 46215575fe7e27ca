// Plays drawn stories on a whole station, in which the instrument, its program, the watcher and the
// machine all go wrong. Each report is held against what really happened, and against the model.
import bytes
import random
import ./bench
import ./config { QuantitySettings, SourceSettings }
import ./model { Judge, Panel }
import ./quantity { Finding }
import ./report { Report, SourceReport }
import ./sample { Layout, Sample, Unreadable, Value }
import ./source { Rules }
import ./station { Station }
import ./timeline { Clocks }

const calm = 30s
const slack = 5s

// What the instrument and its program do for a spell.
type Behavior =
  | measuring  // values that it has never given before
  | wavering   // among three values
  | frozen     // under a new count and date
  | looping
  | uncounted   // new values under the old count
  | redating    // the old value and count under a new date
  | touching    // only the modification time is new
  | backdating  // new values in a file that's an hour old
  | garbling
  | silent

// What happens at the start of a spell.
type Mishap =
  | clock_sticks
  | clock_crawls
  | clock_races
  | clock_jumps
  | counter_restarts
  | date_is_set
  | watcher_restarts
  | watcher_stops  // until the next spell
  | machine_reboots
  | source_is_renamed
  | limits_change
  | never_repeats_changes

data World {
  rng: random.Rng,
  layout: Layout,
  rules: Rules,
  clocks: Clocks,
  station: Station,
  panel: Panel,
  name: Text = "mast",
  is_watching: Bool = true,
  file: Sample? = none,
  is_garbled: Bool = false,
  value: Int = 0,
  count: Int = 0,
  writes: Int = 0,
  clock_error: Duration = 0s,
  clock_quarters: Int = 4,  // how many quarters of a second the program's clock takes for one

  // What really happened.
  time: Duration = 0s,
  measured: Duration = 0s,        // when the file first had its present value
  is_age_knowable: Bool = false,  // whether they were new and rightly dated, and no date has misled
  reboot_error: Duration = 0s,    // how far reboots may have put the watcher's clock out
  unseen_shift: Duration = 0s,    // how far the date has been set since the watcher last looked
  shown: (Duration, SourceReport)? = none,
  faults: Set<Text> = Set(),
}

fn World.new(seed: Int, has_counter: Bool, has_clock: Bool) -> World {
  rules = Rules { calm, max_silence: 20s, clock_slack: slack, recovery: 3 }
  clocks = bench.clocks(0s)
  var world = World {
    rng: random.new(seed),
    layout: Layout {
      value: "v",
      counter: if has_counter { "n" } else { none },
      clock: if has_clock { "t" } else { none },
    },
    rules,
    clocks,
    station: Station.new(clocks),
    panel: Panel { judges: [Judge { rules }], clocks },
  }

  world.start_watcher()
  world
}

fn World.start_watcher(edit self) {
  expect bytes.try_decode<Station>(bytes.encode(@station)) == @station
  @station.advance(@clocks)
  source = SourceSettings { name: @name, file: "f", layout: @layout, rules: @rules }
  @station.configure([QuantitySettings { name: "wind", sources: [source] }])
  @panel.advance(@clocks)
  @panel.judges[0].set_rules(@rules)
  @is_watching = true
  @look()
}

fn World.pass(edit self, span: Duration) {
  @time += span
  @clocks.since_boot += span
  @clocks.wall += span
  @clock_error += span * (@clock_quarters - 4) / 4
}

fn World.set_date(edit self, shift: Duration) {
  @clocks.wall += shift
  @unseen_shift += max(shift, -shift)
  if not @is_watching { @is_age_knowable = false }
}

fn World.suffer(edit self, mishap: Mishap) {
  shift = [-24h, -10s, -3s, 3s, 10s, 24h][@rng.below(6)]
  match mishap {
    :clock_sticks => @clock_quarters = 0
    :clock_crawls => @clock_quarters = 1
    :clock_races => @clock_quarters = 6
    :clock_jumps => @clock_error += shift
    :counter_restarts => @count = 0
    :date_is_set => @set_date(shift)
    :watcher_restarts => @start_watcher()
    :watcher_stops => @is_watching = false
    :machine_reboots => {
      @pass(1s * (2 + @rng.below(20)))
      if @rng.below(2) == 0 { @set_date(shift) }
      @clocks = Clocks { ..@clocks, boot_id: "{@time}", since_boot: 1s }
      if @unseen_shift > 0s { @is_age_knowable = false }
      @reboot_error += @unseen_shift
      @start_watcher()
    }
    :source_is_renamed => {
      @name += "2"
      @layout.is_numeric = not @layout.is_numeric
      @start_watcher()
    }
    :limits_change => {
      @rules.recovery = 2 + @rng.below(4)
      @start_watcher()
    }
    :never_repeats_changes => {
      @rules.never_repeats = not @rules.never_repeats
      @start_watcher()
    }
  }
}

fn World.write(edit self, behavior: Behavior, period: Int) {
  if behavior is :garbling { @is_garbled = true }
  if behavior is :garbling | :silent { return }

  @writes += 1
  is_new = behavior is :measuring | :uncounted | :backdating
  value = match behavior {
    :wavering => 41 + @rng.below(3)
    :looping => 100 + @writes % period
    else => if is_new { 1000 + @writes } else { @value }
  }

  if value != @value or @file is none {
    @value = value
    @measured = @time
    @reboot_error = 0s
    @is_age_knowable =
      is_new and behavior is not :backdating and (@layout.clock is none or @clock_error >= 0s)
  }

  if behavior is not :uncounted | :redating | :touching { @count += 1 }
  written = Sample {
    value: Value.of(F64(value)),
    fingerprint: u64(value),
    counter: if @layout.counter is none { none } else { @count },
    stamp: if @layout.clock is none { none } else { @clocks.wall + @clock_error },
    modified: @clocks.wall - if behavior is :backdating { 1h } else { 0s },
  }

  @file = if behavior is :touching {
    Sample { ..@file else written, modified: @clocks.wall }
  } else {
    written
  }

  @is_garbled = false
}

fn World.source(self) -> SourceReport { @shown?.1 else panic("the watcher looks as it starts") }

fn World.look(edit self) {
  if not @is_watching { return }
  finding: Finding = if @file is some(sample) and not @is_garbled {
    :found(sample)
  } else {
    :unreadable(Unreadable { reason: "it isn't valid JSON" })
  }

  @station.advance(@clocks)
  _ = @station.look([[finding]])
  @panel.advance(@clocks)
  @panel.look(0, finding)

  wind = Report.of(@station, true).quantities[0]
  source = wind.sources[0]
  @check_against_truth(source)
  @panel.check(wind)
  expect wind.reading == source.reading
  if source.fault is some(fault) { _ = @faults.add(fault) }
  if source.reading?.value != Value.of(F64(@value)) { @is_age_knowable = false }
  @unseen_shift = 0s
  @shown = (@time, source)
}

fn World.check_against_truth(self, source: SourceReport) {
  expect source.is_trusted or source.remarks.last() is some(remark) and remark.starts_with("needs")
  (then, before) = @shown else return
  expect source.updates_needed >= min(before.updates_needed, @rules.recovery) - 1
  reading = source.reading else return
  if before.reading is some(earlier) and earlier.value == reading.value {
    expect reading.age_seconds >= earlier.age_seconds + max(@time - then - @unseen_shift, 0s)
    expect reading.may_be_older or not earlier.may_be_older
    if @layout.counter is none {
      expect source.updates_needed >= min(before.updates_needed, @rules.recovery)
    }
  }

  // Values that come back may have come and gone unseen, so the rest is about those that don't.
  if @is_garbled or @value < 1000 { return }
  age = @time - @measured
  if @is_age_knowable { expect reading.age_seconds == age }
  expect reading.age_seconds >= age or reading.may_be_older
  if source.fault == "frozen" and before.fault != "frozen" { expect age + @reboot_error > calm }
}

// Returns every fault that the story showed.
fn play(seed: Int, has_counter: Bool, has_clock: Bool) -> Set<Text> {
  var world = World.new(seed, has_counter, has_clock), behavior = Behavior.measuring
  period = 2 + world.rng.below(5)
  for _ in 0..20 {
    was_stopped = not world.is_watching
    if world.rng.below(2) == 0 { world.mend_clock() }
    for _ in 0..world.rng.below(3) { world.suffer(Mishap.all[world.rng.below(Mishap.all.size)]) }
    if was_stopped { world.start_watcher() }

    behavior = match world.rng.below(4) {
      0 => behavior
      1 => :measuring
      else => Behavior.all[world.rng.below(Behavior.all.size)]
    }

    beat = 1s * (1 + world.rng.below(4))
    for _ in 0..=world.rng.below(16) {
      world.pass(beat)
      world.write(behavior, period)
      world.look()
    }
  }

  faults = copy world.faults
  world.finish()
  faults
}

fn World.mend_clock(edit self) {
  @clock_error = 0s
  @clock_quarters = 4
}

fn World.run(edit self, behavior: Behavior, writes: Int) {
  for _ in 0..writes {
    @pass(3s)
    @write(behavior, period: 3)
    @look()
  }
}

// Whatever came before, a good source gets back, and a freeze, a stuck clock and a loop are caught.
fn World.finish(edit self) {
  @mend_clock()
  @start_watcher()
  @run(:measuring, 2 + @rules.recovery)
  expect @source().is_trusted
  @run(:frozen, 10)
  expect @source().is_trusted
  @run(:frozen, 1)
  expect @source().fault == "frozen"
  @run(:measuring, @rules.recovery)
  expect @source().is_trusted
  @clock_quarters = 0
  @run(:measuring, 2)
  expect @source().fault == if @layout.clock is none { none } else { some("clock_crawls") }
  @mend_clock()
  for _ in 0..128 + 3 {
    if @source().fault != "looping" { @run(:looping, 1) }
  }

  expect @source().fault == "looping"
}

test "whatever goes wrong, each age and each verdict is the right one" (seed: Int) {
  for has_counter in [false, true] {
    for has_clock in [false, true] { _ = play(seed, has_counter, has_clock) }
  }
}

test "the stories reach every fault that a lone source can have" {
  var faults = Set<Text>()
  for seed in 0..20 { faults.add_all(play(seed, true, true)) }
  expect faults.keys().sorted().join(" ")
    == "clock_ahead clock_back clock_behind clock_crawls counter_back counter_stuck frozen looping "
      + "old_file rebooted rewritten silent unproven"
}
