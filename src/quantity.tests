import ./bench { at, bare, usual_rules }

data Site { wind: Quantity, time: Instant = 0s }

fn Site.new(instruments: Int) -> Site {
  layout = Layout { value: "speed" }
  all = List.filled_by(
    instruments,
    index => Instrument.new("{index}", "f", layout, usual_rules(), 0s),
  )
  Site { wind: Quantity { name: "wind", tolerance: 10.0, instruments: all } }
}

// Lets a minute pass, after which each instrument that has a value writes it.
fn Site.write(edit self, values: [Int?]) {
  @time += 1m
  now = at(@time)
  for index, value in values {
    sample = Sample { ..bare(value else continue, now), counter: @time / 1m }
    @wind.look(index, :found(sample), now)
  }
}

fn Site.shown(self) -> Text {
  index = @wind.best(@time) else return "nothing"
  source = @wind.instruments[index].source
  reading = source.reading() else panic("the best source has a reading")
  warning = if source.is_live(@time) { "" } else { ", not live" }
  "{reading.value} from {index}, {reading.age(@time)} old{warning}"
}

// Returns instruments that agree on 4, and have just earned trust.
fn settled(instruments: Int) -> Site {
  var site = Site.new(instruments)
  for value in 1..=4 { site.write(List.filled<Int?>(instruments, value)) }
  site
}

test "there's nothing to show before the first reading, and nothing live before trust" {
  var site = Site.new(2)
  expect site.shown() == "nothing"
  site.write([none, 5])
  expect site.shown() == "5 from 1, 0s old, not live"
}

test "a spare stands in for a silent source until that has earned its place back" {
  var site = settled(2)
  for value in 5..=7 { site.write([none, value]) }
  expect site.shown() == "4 from 0, 180s old"
  site.write([none, 8])
  expect site.shown() == "8 from 1, 0s old"
  for value in 9..=11 { site.write([value, value]) }
  expect site.shown() == "11 from 1, 0s old"
  site.write([12, 12])
  expect site.shown() == "12 from 0, 0s old"
}

test "when every source fails, the youngest reading is shown with its age" {
  var site = settled(3)
  site.write([none, 5, none])
  site.time += 1h
  expect site.shown() == "5 from 1, 3600s old, not live"
}

test "a file that's unreadable for a moment costs nothing" {
  var site = settled(2)
  site.wind.look(0, :unreadable(Unreadable { reason: "it isn't valid JSON" }), at(site.time))
  expect site.wind.instruments[0].trouble == "it isn't valid JSON"
  site.write([5, 6])
  expect site.shown() == "5 from 0, 0s old" and site.wind.instruments[0].trouble is none
}

fn Site.is_trusted(self, index: Size) -> Bool { @wind.instruments[index].source.trust.is_trusted() }

test "two instruments that agree outvote a third, until it agrees three times" {
  var site = settled(3)
  for step in 0..4 { site.write([50 + step, 5 + step, 6 + step]) }
  expect site.is_trusted(0)
  site.write([54, 9, 10])
  expect site.wind.instruments[0].source.trust.fault == :outvoted
  expect site.shown() == "9 from 1, 0s old"

  // It stays outvoted while the others are steady.
  for step in 0..5 { site.write([60 + step, 9, 10]) }
  for step in 0..2 { site.write([10 + step, 9, 10]) }
  expect not site.is_trusted(0)
  site.write([12, 9, 10])
  expect site.shown() == "12 from 0, 0s old"
}

test "a gust at one instrument is no fault" {
  var site = settled(3)
  for step in 0..10 {
    site.write([step + if step % 3 == 0 { 5 } else { 50 }, step + 5, step + 6])
    expect site.is_trusted(0)
  }
}

test "two instruments that have iced up don't outvote the one that turns" {
  var site = settled(3)
  for step in 0..10 { site.write([4, 4, 30 + step]) }
  expect site.is_trusted(2) and site.wind.dissenters(0, Value.of(4.0), site.time).size == 1
  site.write([4, 4, 40])
  expect site.shown() == "40 from 2, 0s old"
}

test "nor do they if their last moves came just after its own" {
  var site = settled(3)
  site.time += 1s
  for index in 0..2 {
    site.wind.look(index, :found(Sample { ..bare(0, at(site.time)), counter: 5 }), at(site.time))
  }

  site.time += 1m
  for step in 0..8 { site.write([0, 0, 30 + step]) }
  expect site.is_trusted(0) and site.is_trusted(1) and site.is_trusted(2)
}

test "one against one is only a dispute, and the first is still shown" {
  var site = settled(2)
  for step in 0..10 { site.write([5 + step, 50 + step]) }
  expect site.is_trusted(0) and site.is_trusted(1) and site.shown() == "14 from 0, 0s old"
}

test "a steady source gives way to a spare that moves off, but isn't called frozen" {
  var site = settled(2)
  for step in 0..4 { site.write([4, 5 + step]) }
  expect site.shown() == "4 from 0, 240s old"
  site.write([4, 30])
  expect site.shown() == "30 from 1, 0s old" and site.is_trusted(0)

  // Once it has shown life, it's the spare's word against its own, until it has stood still again.
  for step in 0..4 { site.write([5, 31 + step]) }
  expect site.shown() == "5 from 0, 180s old"
  for step in 4..6 { site.write([5, 31 + step]) }
  expect site.shown() == "36 from 1, 0s old" and site.is_trusted(0)
}

test "instruments aren't compared unless the quantity has a tolerance" {
  var site = settled(3)
  site.wind.tolerance = none
  for step in 0..6 { site.write([50 + step, 5 + step, 6 + step]) }
  expect site.shown() == "55 from 0, 0s old"
}

test "a source stays outvoted if the others last moved while the watcher was away" {
  var site = settled(3)
  for step in 0..5 { site.write([50 + step, 5 + step, 6 + step]) }
  for edit instrument in site.wind.instruments { instrument.source.note_absence() }
  for step in 0..5 {
    site.write([60 + step, 11, 12])
    expect site.wind.instruments[0].source.trust.owed == 3
  }
}

test "a file is news when it's lost and when it's back, even unchanged, and only once" {
  var site = Site.new(1)
  found = Finding.found(bare(1, at(0s)))
  for finding in [found, :unreadable(Unreadable { reason: "it's missing" }), found] {
    expect site.wind.has_news([finding])
    site.wind.look(0, finding, at(0s))
    expect not site.wind.has_news([finding])
  }
}

test "readings differ just if their decimals are more than the tolerance apart" (
  low: i32,
  tolerance: u16,
) {
  // These are counts of ones, tenths, hundredths or millionths.
  for scale in [1.0, 10.0, 100.0, 1_000_000.0] {
    wind = Quantity { name: "wind", tolerance: F64(tolerance) / scale, instruments: [] }
    for gap in [0, Int(tolerance), Int(tolerance) + 1] {
      (first, second) = (Value.of(F64(low) / scale), Value.of(F64(Int(low) + gap) / scale))
      expect wind.differ(first, second) == (gap > tolerance)
      expect wind.differ(second, first) == (gap > tolerance)
    }
  }
}

test "the largest readings are compared too" {
  largest = F64.max_value()
  expect Site.new(0).wind.differ(Value.of(largest), Value.of(each(-largest, 0.0)))
}
