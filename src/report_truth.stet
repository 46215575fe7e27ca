// What a report has to say of the station that it's made from.
part of report

pub spec fn Report.tells_of(self, station: Station) -> Bool {
  now = Now { instant: station.timeline.instant, wall: station.timeline.clocks.wall }
  @published_at == now.wall
    and @valid_until == now.wall + 15s
    and @quantities.size == station.quantities.size
    and every position, each in @quantities { each.tells_of(station.quantities[position], now) }
}

spec fn QuantityReport.tells_of(self, quantity: Quantity, now: Now) -> Bool {
  instruments = quantity.instruments
  @name == quantity.name
    and @unit == quantity.unit
    and @sources.size == instruments.size
    and (every index, each in @sources { each.tells_of(instruments[index], now) })
    and @is_live == instruments.any(each => each.source.is_live(now.instant))
    and (@reading is none) == instruments.all(each => each.source.latest is none)
    and if @reading is none { @source is none } else { @names_its_source(quantity, now) }
}

// The reading is that of the source it names. That source is live if the quantity is, and isn't
// stuck while another keeps moving.
spec fn QuantityReport.names_its_source(self, quantity: Quantity, now: Now) -> Bool {
  any index, each in quantity.instruments {
    @source == each.name
      and shows_reading(@reading, each.source, now)
      and @is_live == each.source.is_live(now.instant)
      and not quantity.is_stuck_alone(index, now.instant)
  }
}

spec fn SourceReport.tells_of(self, instrument: Instrument, now: Now) -> Bool {
  source = instrument.source
  @name == instrument.name
    and @is_trusted == source.is_live(now.instant)
    and @is_trusted == (@fault is none)
    and @updates_needed == source.trust.owed
    and shows_reading(@reading, source, now)
}

spec fn shows_reading(reading: AgedReading?, source: Source, now: Now) -> Bool {
  latest = source.latest else return reading is none
  reading is some(shown)
    and identical(shown.value, latest.reading.value)
    and shown.age_seconds == now.instant - latest.reading.measured
    and shown.measured_at == now.wall - shown.age_seconds
    and shown.may_be_older == not latest.reading.is_dated
}
