// When a trusted source that stands still gives way to a spare, as a reader of the report sees it.
import ./bench { at, usual_rules }
import ./quantity { Finding, Instrument, Quantity }
import ./report { QuantityReport, Report }
import ./sample { Layout, Sample, Value }
import ./source { Rules }
import ./station { Station }
import ./timeline { Clocks, Instant }

const names: List<Text> = ["mast", "roof", "hut"]

fn clocks(time: Instant) -> Clocks {
  Clocks { boot_id: "b", since_boot: time, wall: at(time).wall }
}

data Lookout { station: Station, files: List<Finding> = [], minute: Int = 0 }

// Returns instruments that have all read 26 to 30, in minutes 1 to 5.
fn Lookout.new(count: Size = 2) -> Lookout {
  rules = Rules { ..usual_rules(), calm: 20m }
  instruments =
    names[..count].map(name => Instrument.new(name, name, Layout { value: "v" }, rules, 0s))
  var lookout = Lookout { station: Station.new(clocks(0s)) }
  lookout.station.configure([Quantity { name: "wind", tolerance: 10.0, instruments }])
  lookout.files = List.filled(count, lookout.file_with(0.0))
  for value in 26..=30 { lookout.write(List.filled<F64?>(count, F64(value))) }
  lookout
}

fn Lookout.file_with(self, value: F64) -> Finding {
  :found(Sample {
    value: Value.of(value),
    fingerprint: value.bits(),
    counter: @minute,
    stamp: none,
    modified: at(1m * @minute).wall,
  })
}

// Lets a minute pass, after which each instrument that has a value writes it.
fn Lookout.write(edit self, values: [F64?]) {
  @minute += 1
  for index, value in values { @files[index] = @file_with(value else continue) }
  @look(1m * @minute)
}

fn Lookout.look(edit self, time: Instant) {
  @station.advance(clocks(time))
  _ = @station.look([@files])
}

fn Lookout.wind(self) -> QuantityReport { Report.of(@station, true).quantities[0] }

fn Lookout.shown(self) -> Text {
  wind = @wind()
  expect wind.is_live
  reading = wind.reading else panic("a live quantity has a reading")
  (["{reading.value} from {wind.source else "nothing"}"] + wind.remarks).join("; ")
}

// Has the mast and the roof write their values for each minute from 6 to `last`.
fn played(last: Int, mast: fn(Int) -> Int, roof: fn(Int) -> Int) -> Lookout {
  var lookout = Lookout.new()
  for minute in 6..=last { lookout.write([F64(mast(minute)), F64(roof(minute))]) }
  lookout
}

fn from_mast(value: Int) -> Text { "{value} from mast; roof disagrees" }

fn from_roof(value: Int) -> Text { "{value} from roof; mast has stood still; mast disagrees" }

test "a mast that drops to zero gives way, and is trusted until its calm period ends" {
  last = each(6..=27)
  lookout = played(last, _ => 0, minute => 25 + minute)
  expect lookout.shown() == match last {
    6..=9 => from_mast(0)
    10..=26 => from_roof(25 + last)
    else => "52 from roof; mast is distrusted"
  }

  mast = lookout.wind().sources[0]
  expect if last <= 26 {
    mast.is_trusted and mast.updates_needed == 0
  } else {
    mast.fault == "frozen"
  }
}

test "a mast that jumps and sticks gives way to a roof that falls through its earlier values" {
  expect played(9, _ => 45, minute => 35 - minute).shown() == from_mast(45)
  expect played(10, _ => 45, minute => 35 - minute).shown() == from_roof(25)
}

test "one twitch only puts a stuck mast back in front until it has stood still again" {
  last = each(12..=16)
  lookout = played(last, minute => if minute < 12 { 0 } else { 1 }, minute => 25 + minute)
  expect lookout.shown() == if last < 16 { from_mast(1) } else { from_roof(41) }
}

test "a mast that drops doesn't give way to a roof that's steady too" {
  expect played(20, _ => 0, _ => 30).shown() == from_mast(0)
}

test "a mast that drops gives way at the roof's third change, however slowly they come" {
  last = each(6..=14)
  lookout = played(last, _ => 0, minute => max(30, 26 + minute / 2))
  expect lookout.shown() == if last < 14 { from_mast(0) } else { from_roof(33) }
}

test "a steady mast doesn't give way to a moving roof that agrees with it" {
  var lookout = Lookout.new()
  for minute in 6..=20 { lookout.write([0.0, F64(30 + minute) / 10.0]) }
  expect lookout.shown() == "0 from mast"
}
