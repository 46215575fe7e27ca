import ./bench { at, bare, clocks, trusted, usual_rules }
import ./sample { Layout, Value }
import ./source { Reading, Rules, Source }

fn mast() -> SourceSettings {
  SourceSettings { name: "mast", file: "f", layout: Layout { value: "v" }, rules: usual_rules() }
}

fn wind(source: SourceSettings) -> List<QuantitySettings> {
  [QuantitySettings { name: "wind", sources: [source] }]
}

// Returns a quantity that has the mast alone, with this record.
fn recorded(name: Str, source: Source) -> Quantity {
  Quantity {
    name,
    instruments: [Instrument { name: "mast", file: "f", layout: mast().layout, source }],
  }
}

// Returns a station whose one source has just been trusted, 4 minutes in.
fn running() -> Station {
  var station = Station.new(clocks(0s))
  station.advance(clocks(4m))
  station.quantities = [recorded("wind", trusted().source)]
  station
}

fn Station.source(self) -> Source { @quantities[0].instruments[0].source }

fn Station.reading(self) -> Reading { @source().reading() else panic("there's a reading") }

fn Station.age(self) -> Duration { @reading().age(@timeline.instant) }

fn Station.is_live(self) -> Bool { @source().is_live(@timeline.instant) }

test "setting the date changes no age" {
  var station = running()
  station.advance(Clocks { ..clocks(5m), wall: at(each(-24h, 24h)).wall })
  expect station.age() == 1m and station.is_live()
}

test "after a reboot nothing is live, and an age is no less than the time since it" {
  (date, age) = each((at(34m).wall, 30m), (Moment.epoch(), 20s))
  var station = running()
  station.advance(Clocks { boot_id: "second", since_boot: 20s, wall: date })
  expect station.age() == age and not station.reading().is_dated and not station.is_live()
}

test "values that came while the watcher was away may be older than their file" {
  var station = running()
  station.advance(clocks(6m))
  station.quantities[0].look(0, :found(bare(5, at(6m))), at(6m))
  expect station.is_live() and not station.reading().is_dated
  station.advance(clocks(361s))
  station.quantities[0].look(0, :found(bare(6, at(361s))), at(361s))
  expect station.reading().is_dated
}

test "a source keeps its record under a new name, and its reading under new rules" {
  var station = running()
  station.configure(wind(SourceSettings { ..mast(), name: "tower" }))
  expect station.is_live() and station.quantities[0].instruments[0].name == "tower"

  stricter = Rules { ..usual_rules(), recovery: 5 }
  station.configure(wind(SourceSettings { ..mast(), rules: stricter }))
  expect station.source().trust.owed == 5 and station.reading().value == Value.of(4.0)
}

test "a source that reads something else starts with no record" {
  var station = running()
  other = each(
    SourceSettings { ..mast(), file: "g" },
    SourceSettings { ..mast(), layout: Layout { value: "w" } },
  )
  station.configure(wind(other))
  expect station.source().latest is none and station.source().heard == 4m
}

test "a new unit or tolerance, or another order of details, clears no record" {
  layout = Layout { value: "v", details: ["gust", "bearing"] }
  var station = running()
  station.quantities[0].instruments[0].layout = layout
  wanted =
    each(Layout { ..layout, is_numeric: true }, Layout { ..layout, details: ["bearing", "gust"] })
  station.configure(wind(SourceSettings { ..mast(), layout: wanted }))
  expect station.source() == running().source()

  // In another order, the same details would hash as new values.
  expect station.quantities[0].instruments[0].layout == Layout { ..wanted, details: layout.details }
}

// Returns a station that watches the mast twice, and only distrusts it as the source of "gust".
fn watched_twice(gust_rules: Rules) -> Station {
  var station = running()
  station.quantities.push(recorded("gust", Source.new(gust_rules, 4m)))
  station
}

test "a source isn't given the trust of another that reads the same fields" {
  (rules, name) = each(
    (usual_rules(), "gust"),
    (usual_rules(), "renamed"),
    (Rules { ..usual_rules(), calm: 1m }, "gust"),
  )
  var station = watched_twice(rules)
  station.configure(wind(mast()) + [QuantitySettings { name, sources: [mast()] }])
  expect station.quantities.map(quantity => quantity.instruments[0].source.trust.owed) == [0, 3]
}

test "a renamed source gets the record that was kept under its own rules" {
  var station = watched_twice(Rules { ..usual_rules(), calm: 1m })
  station.configure(wind(SourceSettings { ..mast(), name: "tower" }))
  expect station.source() == running().source()
}

test "a renamed source gets the record that was kept with its own counter and clock" {
  var station = watched_twice(usual_rules())
  station.quantities[1].instruments[0].layout =
    each(Layout { value: "v", counter: "n" }, Layout { value: "v", clock: "t" })
  station.configure(wind(SourceSettings { ..mast(), name: "tower" }))
  expect station.source() == running().source()
}

fn any_layout() -> Layout {
  Layout {
    value: "v",
    details: if each(false, true) { ["gust"] } else { [] },
    counter: each<Text?>(none, "n", "m"),
    clock: each<Text?>(none, "t"),
  }
}

// Has the mast's program save a speed under new counts and a new date, which the watcher reads.
fn Station.read_mast(edit self, minute: Int, speed: Int) {
  now = clocks(1m * minute)
  file = """
    \{"v":{speed},"gust":{speed},"n":{minute},"m":{1000 + minute},"t":"{now.wall}"}
    """
  @advance(now)
  _ = @look([[:found(sample.parse(file, now.wall, @quantities[0].instruments[0].layout))]])
}

test "whichever fields a new config names, a frozen value needs three new ones to be live" {
  (before, after) = (any_layout(), any_layout())
  var station = Station.new(clocks(0s))
  station.configure(wind(SourceSettings { ..mast(), layout: before }))
  for minute in 1..=15 { station.read_mast(minute, min(minute, 4)) }

  // It finds the last file again as it starts.
  station.configure(wind(SourceSettings { ..mast(), name: each("mast", "tower"), layout: after }))
  for minute in 15..=20 {
    station.read_mast(minute, 4)
    expect station.source().trust.owed == 3
    expect if before.details == after.details {
      station.age() == 1m * (minute - 4)
    } else {
      not station.reading().is_dated
    }
  }

  for minute in 21..=23 {
    station.read_mast(minute, minute)
    expect station.is_live() == (minute == 23)
  }
}

test "a good source's new counter isn't compared with its old one, and earns trust from scratch" {
  (before, after) = each(("n", "m"), ("m", "n"))
  var station = Station.new(clocks(0s))
  station.configure(wind(SourceSettings {
    ..mast(),
    layout: Layout { value: "v", counter: before },
  }))

  for minute in 1..=4 { station.read_mast(minute, 4) }
  station.configure(wind(SourceSettings {
    ..mast(),
    layout: Layout { value: "v", counter: after },
  }))

  for minute in 4..=7 {
    station.read_mast(minute, 4)
    expect station.source().trust.owed == 7 - minute and station.source().trust.fault == :unproven
  }
}

test "of two records that owe as much, a renamed source gets the one that's outvoted" {
  var station = watched_twice(usual_rules())
  station.quantities[0].instruments[0].source.note_reboot()
  station.quantities[each(0, 1)].instruments[0].source =
    Source.new(usual_rules(), 4m, was_outvoted: true)
  station.configure(wind(SourceSettings { ..mast(), name: "tower" }))
  expect station.source().trust.is_outvoted()
}
