import ./bench { at, bare, usual_rules }
import ./tower { Tower, compared, config_with }

// Returns instruments that agree on 4, and have just earned trust.
fn settled(count: Size, tolerance: Int? = 10) -> Tower {
  var tower = Tower.new(config_with(List.filled<Str>(count, ""), tolerance, calm: 10m))
  for value in 1..=4 { tower.give_each(List.filled<F64?>(count, F64(value))) }
  tower
}

test "there's nothing to show before the first reading, and nothing live before trust" {
  var tower = Tower.new(compared())
  expect tower.shown() == "nothing"
  tower.give_each([none, 5.0])
  expect tower.shown() == "5 from b, not live" and tower.shown_age() == 0s
}

test "a spare stands in for a silent source until that has earned its place back" {
  var tower = settled(2)
  for value in [5.0, 6.0, 7.0] { tower.give_each([none, value]) }
  expect tower.shown() == "4 from a" and tower.shown_age() == 3m
  tower.give_each([none, 8.0])
  expect tower.shown() == "8 from b; a is distrusted" and tower.shown_age() == 0s
  for value in [9.0, 10.0, 11.0] { tower.give_each([value, value]) }
  expect tower.shown() == "11 from b; a is distrusted" and tower.shown_age() == 0s
  tower.give_each([12.0, 12.0])
  expect tower.shown() == "12 from a" and tower.shown_age() == 0s
}

test "when every source fails, the youngest reading is shown with its age" {
  var tower = settled(3)
  tower.give_each([none, 5.0, none])
  tower.watch_for(1h)
  expect tower.shown() == "5 from b, not live" and tower.shown_age() == 1h
}

test "a file that's unreadable for a moment costs nothing" {
  var tower = settled(2)
  tower.write("a", "nonsense")
  tower.look()
  expect tower.source().remarks == ["can't use a: it isn't valid JSON"]
  tower.give_each([5.0, 6.0])
  expect tower.shown() == "5 from a" and tower.shown_age() == 0s
  expect tower.source().remarks.is_empty()
}

// Has each instrument climb by one a minute from its start.
fn Tower.climb_from(edit self, starts: [F64], minutes: Int) {
  for step in 0..minutes { @give_each(starts.map(start => some(start + F64(step)))) }
}

test "two instruments that agree outvote a third, until it agrees three times" {
  var tower = settled(3)
  tower.climb_from([50.0, 5.0, 6.0], minutes: 4)
  expect tower.source().is_trusted
  tower.give_each([54.0, 9.0, 10.0])
  expect tower.source().fault == "outvoted"
  expect tower.shown() == "9 from b; a is distrusted" and tower.shown_age() == 0s

  // It stays outvoted while the others are steady.
  for step in 0..5 { tower.give_each([F64(60 + step), 9.0, 10.0]) }
  for step in 0..2 { tower.give_each([F64(10 + step), 9.0, 10.0]) }
  expect not tower.source().is_trusted
  tower.give_each([12.0, 9.0, 10.0])
  expect tower.shown() == "12 from a" and tower.shown_age() == 0s
}

test "a gust at one instrument is no fault" {
  var tower = settled(3)
  for step in 0..10 {
    gust = if step % 3 == 0 { 5 } else { 50 }
    tower.give_each([F64(step + gust), F64(step + 5), F64(step + 6)])
    expect tower.source().is_trusted
  }
}

test "two instruments that have iced up don't outvote the one that turns" {
  var tower = settled(3)
  for step in 0..10 { tower.give_each([4.0, 4.0, F64(30 + step)]) }
  expect tower.source(2).is_trusted and tower.shown() == "4 from a; c disagrees"
  tower.give_each([4.0, 4.0, 40.0])
  expect tower.shown() == "40 from c; a is distrusted; b is distrusted" and tower.shown_age() == 0s
}

test "nor do they if their last moves came just after its own" {
  var tower = settled(3)
  tower.pass(1s)
  tower.write_each([0.0, 0.0])
  tower.look()
  tower.watch_for_a_minute()
  for step in 0..8 { tower.give_each([0.0, 0.0, F64(30 + step)]) }
  expect tower.quantity().sources.all(source => source.is_trusted)
}

test "one against one is only a dispute, and the first is still shown" {
  var tower = settled(2)
  tower.climb_from([5.0, 50.0], minutes: 10)
  expect tower.quantity().sources.all(source => source.is_trusted)
  expect tower.shown() == "14 from a; b disagrees" and tower.shown_age() == 0s
}

test "a steady source gives way to a spare that moves off, but isn't called frozen" {
  var tower = settled(2)
  for step in 0..4 { tower.give_each([4.0, F64(5 + step)]) }
  expect tower.shown() == "4 from a" and tower.shown_age() == 4m
  tower.give_each([4.0, 30.0])
  expect tower.shown() == "30 from b; a has stood still; a disagrees" and tower.shown_age() == 0s
  expect tower.source().is_trusted

  // Once it has shown life, it's the spare's word against its own, until it has stood still again.
  for step in 0..4 { tower.give_each([5.0, F64(31 + step)]) }
  expect tower.shown() == "5 from a; b disagrees" and tower.shown_age() == 3m
  for step in 4..6 { tower.give_each([5.0, F64(31 + step)]) }
  expect tower.shown() == "36 from b; a has stood still; a disagrees" and tower.shown_age() == 0s
  expect tower.source().is_trusted
}

test "instruments aren't compared unless the quantity has a tolerance" {
  var tower = settled(3, tolerance: none)
  tower.climb_from([50.0, 5.0, 6.0], minutes: 6)
  expect tower.shown() == "55 from a" and tower.shown_age() == 0s
}

test "a source stays outvoted if the others last moved while the watcher was away" {
  var tower = settled(3)
  tower.climb_from([50.0, 5.0, 6.0], minutes: 5)
  for step in 0..5 {
    if step == 0 { tower.pass(1m) } else { tower.watch_for_a_minute() }
    tower.write_each([F64(60 + step), 11.0, 12.0])
    tower.look()
    expect tower.source().updates_needed == 3
  }
}

test "a file is news when it's lost and when it's back, even unchanged, and only once" {
  mast = Instrument {
    name: "mast",
    file: "f",
    layout: Layout { value: "v" },
    source: Source.new(usual_rules(), 0s),
  }

  var wind = Quantity { name: "wind", instruments: [mast] }
  found = Finding.found(bare(1, at(0s)))
  for finding in [found, :unreadable(Unreadable { reason: "it's missing" }), found] {
    expect wind.has_news([finding])
    wind.look(0, finding, at(0s))
    expect not wind.has_news([finding])
  }
}

test "readings differ just if their decimals are more than the tolerance apart" (
  low: i32,
  tolerance: u16,
) {
  // These are counts of ones, tenths, hundredths or millionths.
  for scale in [1.0, 10.0, 100.0, 1_000_000.0] {
    wind = Quantity { name: "wind", tolerance: F64(tolerance) / scale, instruments: [] }
    for gap in [0, Int(tolerance), Int(tolerance) + 1] {
      (first, second) = (Value.of(F64(low) / scale), Value.of(F64(Int(low) + gap) / scale))
      expect wind.differ(first, second) == (gap > tolerance)
      expect wind.differ(second, first) == (gap > tolerance)
      expect wind.agree(first, second) == (gap <= tolerance)
    }
  }
}

test "a text neither agrees nor differs, even with itself" {
  wind = Quantity { name: "wind", tolerance: 10.0, instruments: [] }
  text: Value = :text("ERR")
  other = each(text, Value.of(4.0))
  expect not wind.agree(text, other) and not wind.differ(text, other)
}

test "the largest readings are compared too" {
  largest = F64.max_value()
  wind = Quantity { name: "wind", tolerance: 10.0, instruments: [] }
  expect wind.differ(Value.of(largest), Value.of(each(-largest, 0.0)))
}
