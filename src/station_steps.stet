// What the passing of time, a reboot, a look and a new config may do to a station.
part of station

pub spec fn Station.follows_advance(self, before: Station, clocks: Clocks) -> Bool {
  @timeline.follows(before.timeline, clocks)
    and @quantities.size == before.quantities.size
    and every position, quantity in @quantities {
      earlier = before.quantities[position]
      identical(quantity, Quantity { ..earlier, instruments: quantity.instruments })
        and quantity.instruments.size == earlier.instruments.size
        and every index, each in quantity.instruments {
          has_only_waited(each, earlier.instruments[index], before.timeline, @timeline)
        }
    }
}

spec fn has_only_waited(
  after: Instrument,
  before: Instrument,
  from: Timeline,
  to: Timeline,
) -> Bool {
  source = after.source
  identical(after, Instrument { ..before, source })
    and source.rules == before.source.rules
    and source.keeps_record(before.source)
    and if from.has_rebooted(to.clocks) {
      source.owes_all() and source.reading()?.is_dated != true and source.knows_of_absence()
    } else {
      source.trust.is_trusted() == before.source.is_live(to.instant)
        and if to.instant - from.instant >= 5s { source.knows_of_absence() }
    }
}

pub spec fn Station.keeps_records(self, before: Station) -> Bool {
  @timeline == before.timeline
    and @quantities.size == before.quantities.size
    and every position, quantity in @quantities {
      earlier = before.quantities[position].instruments
      quantity.instruments.size == earlier.size and every index, each in quantity.instruments {
        each.source.keeps_record(earlier[index].source)
      }
    }
}

pub spec fn Station.follows_look(self, before: Station, findings: [List<Finding>]) -> Bool {
  @timeline == before.timeline
    and @quantities.size == before.quantities.size == findings.size
    and every position, quantity in @quantities {
      earlier = before.quantities[position]
      quantity.follows_looks(earlier, findings[position], @timeline.now())
        and quantity.has_noted_agreements(earlier, findings[position], @timeline.instant)
    }
}

pub spec fn Station.follows_config(self, before: Station, configured: [QuantitySettings]) -> Bool {
  @timeline == before.timeline
    and @quantities.size == configured.size
    and every position, quantity in @quantities {
      before.hands_on_quantity(configured[position], quantity)
    }
}

spec fn Station.hands_on_quantity(self, wanted: QuantitySettings, heir: Quantity) -> Bool {
  heir.name == wanted.name
    and heir.unit == wanted.unit
    and identical(heir.tolerance, wanted.tolerance)
    and heir.instruments.size == wanted.sources.size
    and every index, each in heir.instruments {
      @hands_on(wanted.name, wanted.sources[index], each)
    }
}

// A source gets the record that was kept under its names. Failing that, it gets one for the same
// values of the same file. Only if there's none does it start afresh.
spec fn Station.hands_on(
  self,
  quantity_name: Str,
  wanted: SourceSettings,
  heir: Instrument,
) -> Bool {
  heir.name == wanted.name
    and has_same_input(heir, wanted)
    and heir.layout == Layout { ..wanted.layout, details: heir.layout.details }
    and heir.source.rules == wanted.rules
    and if @knows(wanted) {
      any quantity in @quantities {
        any each in quantity.instruments {
          has_same_input(each, wanted)
            and inherits(heir, each)
            and if @has_namesake(quantity_name, wanted) {
              quantity.name == quantity_name and each.name == wanted.name
            }
        }
      }
    } else {
      is_new =
        heir.source.latest is none and heir.source.owes_all() and heir.source.hides_no_replay()
      is_new and every quantity in @quantities {
        every each in quantity.instruments {
          if (each.file, each.layout.value) == (heir.file, heir.layout.value) {
            (heir.source.trust.needs_new_values or not each.source.trust.needs_new_values)
              and (heir.source.trust.is_outvoted() or not each.source.trust.is_outvoted())
          }
        }
      }
    }
}

spec fn Station.knows(self, wanted: SourceSettings) -> Bool {
  any quantity in @quantities {
    any each in quantity.instruments { has_same_input(each, wanted) }
  }
}

spec fn Station.has_namesake(self, quantity_name: Str, wanted: SourceSettings) -> Bool {
  any quantity in @quantities {
    quantity.name == quantity_name and any each in quantity.instruments {
      each.name == wanted.name and has_same_input(each, wanted)
    }
  }
}

pub spec fn has_same_input(instrument: Instrument, wanted: SourceSettings) -> Bool {
  (a, b) = (instrument.layout, wanted.layout)
  instrument.file == wanted.file
    and a.value == b.value
    and (every name in a.details { b.details.has(name) })
    and (every name in b.details { a.details.has(name) })
}

spec fn inherits(heir: Instrument, earlier: Instrument) -> Bool {
  has_same_checks =
    (heir.layout.counter, heir.layout.clock) == (earlier.layout.counter, earlier.layout.clock)
  record = if has_same_checks { earlier.source } else { earlier.source.without_checks() }
  heir.layout.details == earlier.layout.details
    and identical(heir, Instrument {
      ..earlier,
      name: heir.name,
      layout: heir.layout,
      source: heir.source,
    })
    and heir.source.keeps_record(record)
    and if has_same_checks and heir.source.rules == earlier.source.rules {
      identical(heir.source, earlier.source)
    } else {
      heir.source.owes_all()
    }
}
