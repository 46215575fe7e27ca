// When a trusted source that stands still gives way to a spare, as a reader of the report sees it.
import random
import ./bench { at, clocks, usual_rules }
import ./model { Judge, Panel }
import ./quantity { Finding, Instrument, Quantity }
import ./report { QuantityReport, Report }
import ./sample { Layout, Sample, Value }
import ./source { Rules, Source }
import ./station { Station }
import ./timeline { Clocks, Instant }

const names: List<Text> = ["mast", "roof", "hut"]

// The real station, and a model that's shown the same files.
data Lookout { station: Station, panel: Panel, files: List<Finding> = [], minute: Int = 0 }

// Returns instruments that have all read 26 to 30, in minutes 1 to 5.
fn Lookout.new(count: Size = 2) -> Lookout {
  rules = Rules { ..usual_rules(), calm: 20m }
  instruments =
    names[..count].map(name => Instrument.new(name, name, Layout { value: "v" }, rules, 0s))
  panel = Panel { judges: List.filled(count, Judge { rules }), clocks: clocks(0s) }
  var lookout = Lookout { station: Station.new(clocks(0s)), panel }
  lookout.station.configure([Quantity { name: "wind", tolerance: 10.0, instruments }])
  lookout.files = List.filled(count, lookout.file_with(0.0))
  for value in 26..=30 { lookout.write(List.filled<F64?>(count, F64(value))) }
  lookout
}

fn Lookout.file_with(self, value: F64) -> Finding {
  :found(Sample {
    value: Value.of(value),
    fingerprint: value.bits(),
    counter: @minute,
    stamp: none,
    modified: at(1m * @minute).wall,
  })
}

// Lets a minute pass, after which each instrument that has a value writes it.
fn Lookout.write(edit self, values: [F64?]) {
  @minute += 1
  for index, value in values { @files[index] = @file_with(value else continue) }
  @look(1m * @minute)
}

fn Lookout.look(edit self, time: Instant) {
  @station.advance(clocks(time))
  _ = @station.look([@files])
  @panel.advance(clocks(time))
  for index, file in @files { @panel.look(index, file) }
  @panel.compare()
}

fn Lookout.wind(self) -> QuantityReport { Report.of(@station, true).quantities[0] }

fn Lookout.shown(self) -> Text {
  wind = @wind()
  expect wind.is_live
  reading = wind.reading else panic("a live quantity has a reading")
  (["{reading.value} from {wind.source else "nothing"}"] + wind.remarks).join("; ")
}

// Has the mast and the roof write their values for each minute from 6 to `last`.
fn played(last: Int, mast: fn(Int) -> Int, roof: fn(Int) -> Int) -> Lookout {
  var lookout = Lookout.new()
  for minute in 6..=last { lookout.write([F64(mast(minute)), F64(roof(minute))]) }
  lookout
}

fn from_mast(value: Int) -> Text { "{value} from mast; roof disagrees" }

fn from_roof(value: Int) -> Text { "{value} from roof; mast has stood still; mast disagrees" }

test "a mast that drops to zero gives way, and is trusted until its calm period ends" {
  last = each(6..=27)
  lookout = played(last, _ => 0, minute => 25 + minute)
  expect lookout.shown() == match last {
    6..=9 => from_mast(0)
    10..=26 => from_roof(25 + last)
    else => "52 from roof; mast is distrusted"
  }

  mast = lookout.wind().sources[0]
  expect if last <= 26 {
    mast.is_trusted and mast.updates_needed == 0
  } else {
    mast.fault == "frozen"
  }
}

test "a mast that jumps and sticks gives way to a roof that falls through its earlier values" {
  expect played(9, _ => 45, minute => 35 - minute).shown() == from_mast(45)
  expect played(10, _ => 45, minute => 35 - minute).shown() == from_roof(25)
}

test "one twitch only puts a stuck mast back in front until it has stood still again" {
  last = each(12..=16)
  lookout = played(last, minute => if minute < 12 { 0 } else { 1 }, minute => 25 + minute)
  expect lookout.shown() == if last < 16 { from_mast(1) } else { from_roof(41) }
}

test "a mast that drops doesn't give way to a roof that's steady too" {
  expect played(20, _ => 0, _ => 30).shown() == from_mast(0)
}

test "a mast that drops gives way at the roof's third change, however slowly they come" {
  last = each(6..=14)
  lookout = played(last, _ => 0, minute => max(30, 26 + minute / 2))
  expect lookout.shown() == if last < 14 { from_mast(0) } else { from_roof(33) }
}

test "a steady mast doesn't give way to a moving roof that agrees with it" {
  var lookout = Lookout.new()
  for minute in 6..=20 { lookout.write([0.0, F64(30 + minute) / 10.0]) }
  expect lookout.shown() == "0 from mast"
}

test "a new spare's first reading isn't one of its three changes" {
  var lookout = Lookout.new(3)
  lookout.write([0.0, 30.0, none])
  lookout.station.quantities[0].instruments[2].source = Source.new(usual_rules(), 6m)
  for hut in [31.0, 32.0, 33.0, 33.0] { lookout.write([0.0, 30.0, hut]) }
  expect lookout.shown() == "0 from mast; roof disagrees; hut disagrees"
  lookout.write([0.0, 30.0, 34.0])
  expect lookout.shown() == from_roof(30)
}

test "a new spare needs three changes against a mast that nothing has agreed with" {
  var lookout = played(10, _ => 0, _ => 30)
  lookout.station.quantities[0].instruments[1].source = Source.new(usual_rules(), 10m)
  for roof in [31.0, 32.0, 33.0, 33.0] { lookout.write([0.0, roof]) }
  expect lookout.shown() == from_mast(0)
  lookout.write([0.0, 34.0])
  expect lookout.shown() == from_roof(34)
}

test "a mast whose values still waver isn't displaced by a single spare" {
  expect played(20, minute => minute / 2 % 2, minute => 25 + minute).shown() == from_mast(0)
}

type Behavior = steady | climbing | stuck_at(Int) | silent

// Neighboring levels are either far apart, or just the tolerance apart, so that they agree.
fn any_behavior(edit rng: random.Rng) -> Behavior {
  match rng.below(8) {
    0 => :silent
    1 | 2 => :steady
    3 => :stuck_at(10 * rng.below(7))
    4 => :stuck_at(rng.below(7))
    else => :climbing
  }
}

// What one instrument really did.
data Diary {
  value: Int = 30,
  changes: List<Instant> = [2m, 3m, 4m, 5m],
  was_agreed_with: Bool = true,  // at some time since its last change
}

fn Diary.changed(self) -> Instant { @changes.last() else panic("it starts with changes") }

// A plain model of the rule. It asks the real sources nothing.
data Model { lookout: Lookout, diaries: List<Diary> }

fn Model.now(self) -> Instant { @lookout.panel.time }

fn Model.judge(self, index: Size) -> read Judge { @lookout.panel.judges[index] }

fn Model.live(self) -> List<Size> {
  List.filled_by<Size>(@diaries.size, index => index).filter(index => @judge(index).is_live())
}

fn Model.is_disputed(self, index: Size) -> Bool {
  others = @live().filter(other => other != index)
  not others.is_empty()
    and others.all(other => (@diaries[other].value - @diaries[index].value).abs() > 10)
}

fn Model.gives_way(self, index: Size) -> Bool {
  diary = @diaries[index]
  needed = if diary.was_agreed_with { 1 } else { 3 }
  @now() - diary.changed() > @judge(index).patience()
    and @is_disputed(index)
    and @live()
      .any(other => @diaries[other].changes.count(time => time > diary.changed()) >= needed)
}

// Looks at each file in turn, after writing it if it has a value, and checks what's shown.
fn Model.go_round(edit self, time: Instant, values: [Int?]) {
  @lookout.panel.advance(clocks(time))
  for index in @lookout.panel.order() {
    if values[index] is some(value) {
      @lookout.files[index] = @lookout.file_with(F64(value))
      diary = @diaries[index]
      if value != diary.value {
        @diaries[index] = Diary { value, changes: diary.changes + [time], was_agreed_with: false }
      }
    }

    @lookout.panel.look(index, @lookout.files[index])
  }

  @lookout.panel.compare()
  for index in @live() {
    if @live().size > 1 and not @is_disputed(index) { @diaries[index].was_agreed_with = true }
  }

  @lookout.station.advance(clocks(time))
  _ = @lookout.station.look([@lookout.files])
  wind = @lookout.wind()
  @lookout.panel.check(wind)
  expect wind.is_live == not @live().is_empty()
  if not wind.is_live { return }
  best = @live().first_where(index => not @gives_way(index)) else panic("the last to change stays")
  expect wind.source == names[best]
  expect wind.reading?.value == Value.of(F64(@diaries[best].value))
  expect wind.remarks.filter(remark => remark.ends_with("has stood still"))
    == @live().filter(index => index < best).map(index => "{names[index]} has stood still")
}

// Plays a drawn story, and returns how many of its minutes ended with a source outvoted.
fn play_drawn(seed: Int, count: Size) -> Int {
  var drawn = Model { lookout: Lookout.new(count), diaries: List.filled(count, Diary {}) }
  var rng = random.new(seed), outvoted_minutes = 0
  for _ in 0..12 {
    behaviors = List.filled_by(count, _ => any_behavior(edit rng))
    is_watched = rng.below(3) > 0
    if rng.below(8) == 0 { drawn.lookout.minute += 11 }  // Everything stops, so all are silent.
    for _ in 0..=rng.below(6) {
      drawn.lookout.minute += 1
      values = List.filled_by<Int?>(count, index => match behaviors[index] {
        :steady => drawn.diaries[index].value
        :climbing => drawn.diaries[index].value + 1
        :stuck_at(level) => 10 * level
        :silent => none
      })

      // Without a poll just before them, the writes come while the watcher is away.
      time = 1m * drawn.lookout.minute
      if is_watched { drawn.go_round(time - 1s, [none, none, none]) }
      drawn.go_round(time, values)

      // These polls come just as a usual patience runs out, and just after.
      for delay in [1s, 2s] { drawn.go_round(time + delay, [none, none, none]) }
      if drawn.lookout.wind().sources.any(each => each.fault == "outvoted") {
        outvoted_minutes += 1
      }
    }
  }

  outvoted_minutes
}

test "whatever the instruments do, the first live source that needn't give way is shown" (
  seed: Int,
) {
  expect play_drawn(seed, 2) == 0
  _ = play_drawn(seed, 3)
}

test "the drawn stories often have a source outvoted" {
  expect List.filled_by(40, seed => play_drawn(seed, 3)).count(minutes => minutes > 0) >= 10
}

test "giving way leaves a source as it would be with no spare" (stuck_at: u8) {
  var paired = Lookout.new(2), alone = Lookout.new(1)
  for minute in 6..=30 {
    paired.write([F64(stuck_at), F64(300 + minute)])
    alone.write([F64(stuck_at)])
    expect minute < 10 or paired.wind().source == "roof"
    expect paired.wind().sources[0] == alone.wind().sources[0]
  }
}

test "a steady mast doesn't give way to a roof that's just the tolerance away" {
  var lookout = Lookout.new()
  for minute in 6..=13 {
    lookout.write([6.1, if minute % 2 == 0 { 16.0 } else { 16.1 }])
  }

  expect lookout.shown() == "6.1 from mast"
}
