// What a report has to say of the station that it's made from.
part of report

pub spec fn Report.tells_of(self, station: Station) -> Bool {
  now = Now { instant: station.timeline.instant, wall: station.timeline.clocks.wall }
  shows_date(@published_at, now.wall)
    and shows_date(@valid_until, now.wall + 15s)
    and @quantities.size == station.quantities.size
    and every position, each in @quantities { each.tells_of(station.quantities[position], now) }
}

spec fn QuantityReport.tells_of(self, quantity: Quantity, now: Now) -> Bool {
  instruments = quantity.instruments
  @name == quantity.name
    and @unit == quantity.unit
    and @sources.size == instruments.size
    and (every index, each in @sources { each.tells_of(instruments[index], now) })
    and @is_live == instruments.any(each => each.source.is_live(now.instant))
    and (@reading is none) == instruments.all(each => each.source.reading() is none)
    and if @reading is none { @source is none } else { @names_its_source(quantity, now) }
}

// The reading is that of the source it names. That source is live if the quantity is, and doesn't
// give way. Any live source that's listed before it does.
spec fn QuantityReport.names_its_source(self, quantity: Quantity, now: Now) -> Bool {
  any index, each in quantity.instruments {
    @source == each.name
      and shows_reading(@reading, each.source, now)
      and @is_live == each.source.is_live(now.instant)
      and quantity.is_first_choice(index, now.instant)
  }
}

spec fn SourceReport.tells_of(self, instrument: Instrument, now: Now) -> Bool {
  source = instrument.source
  @name == instrument.name
    and @is_trusted == source.is_live(now.instant)
    and @is_trusted == (@fault is none)
    and @updates_needed == source.trust.owed
    and shows_reading(@reading, source, now)
}

spec fn shows_reading(reading: AgedReading?, source: Source, now: Now) -> Bool {
  recorded = source.reading() else return reading is none
  reading is some(shown)
    and identical(shown.value, recorded.value)
    and source.rules.turns(recorded.given(), shown.value)
    and source.rules.allows(shown.value)
    and shown.age_seconds == now.instant - recorded.measured
    and shows_date(shown.measured_at, now.wall - shown.age_seconds)
    and shown.may_be_older == not recorded.is_dated
}

// A date is shown as it is, or as the nearer end of the years 0 to 9999 if it's outside them.
spec fn shows_date(shown: Moment, date: Moment) -> Bool {
  (first, last) = (Moment.from_ms(time.min_millis), Moment.from_ms(time.max_millis))
  shown == if date < first { first } else if date > last { last } else { date }
}

// The harm that a restart mustn't do, with or without a reboot or a new config, as a reader sees
// it. `was` and `now` are the positions of one source's quantity, and of the source in that.
pub proof fn restart_freshens_nothing(
  saved: Station,
  clocks: Clocks,
  advanced: Station,
  configured: [QuantitySettings],
  resumed: Station,
  was: (Size, Size),
  now: (Size, Size),
) {
  require advanced.follows_advance(saved, clocks), resumed.follows_config(advanced, configured)
  require was.0 < saved.quantities.size, was.1 < saved.quantities[was.0].instruments.size
  require now.0 < configured.size, now.1 < configured[now.0].sources.size

  spec wanted = configured[now.0].sources[now.1]

  require station.has_same_input(saved.quantities[was.0].instruments[was.1], wanted)

  // It had the same names, and no other source did.
  require every position, quantity in saved.quantities {
    every index, each in quantity.instruments {
      (quantity.name == configured[now.0].name and each.name == wanted.name)
        == (position == was.0 and index == was.1)
    }
  }

  spec before = Report.of(saved, true).quantities[was.0].sources[was.1]
  spec after = Report.of(resumed, true).quantities[now.0].sources[now.1]
  claim after.updates_needed >= min(before.updates_needed, wanted.rules.recovery)
  claim if after.is_trusted {
    before.is_trusted and clocks.boot_id == saved.timeline.clocks.boot_id
  }

  // Only a new noise, range or correction changes its value, and it's only dropped if it's out of
  // range, or can't be corrected.
  spec rules = wanted.rules
  spec source = saved.quantities[was.0].instruments[was.1].source
  spec makes_same_readings = rules.makes_same_readings(source.rules)
  claim (before.reading is none) == (source.reading() is none)
  claim if before.reading is some(earlier) and source.reading() is some(recorded) {
    if after.reading is some(later) {
      (rules.turns(recorded.given(), later.value) or later.may_be_older)
        and (if makes_same_readings { identical(later.value, earlier.value) })
        and later.age_seconds >= earlier.age_seconds
        and (later.may_be_older or not earlier.may_be_older)
    } else {
      not makes_same_readings and not rules.allows_given(recorded.given())
    }
  }

  // Whatever corrections it had before, it shows the new one, applied once to what the instrument
  // gave: for its reading, or in its last sample.
  claim if after.reading is some(later) {
    (source.reading() is some(recorded) and rules.turns(recorded.given(), later.value))
      or (source.latest is some(latest) and rules.turns(latest.sighting.sample.value, later.value))
  }

  // The source goes on from its own record. Naming that saves the prover a long search.
  spec waited = advanced.quantities[was.0].instruments[was.1].source
  spec heir = resumed.quantities[now.0].instruments[now.1].source
  prove waited.keeps_record(source) and waited.rules == source.rules and heir.rules == rules
  prove heir.keeps_record(waited) or heir.keeps_record(waited.without_checks())
  prove identical(heir, waited) or heir.owes_all()
}
