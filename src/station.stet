// All that the watcher knows, and how it's carried across a pause, a reboot or a new config.
part station_steps

import bytes { Bytes }
import ./config { QuantitySettings, SourceSettings }
import ./quantity { Finding, Instrument, Quantity }
import ./sample { Layout }
import ./source { Source }
import ./timeline { Clocks, Timeline, shortest_absence }

pub data Station { timeline: Timeline, quantities: List<Quantity> = [] }

pub Station is Bytes { is_saved = true }

pub fn Station.new(clocks: Clocks) -> Station { Station { timeline: Timeline.new(clocks) } }

// Brings the station up to the present.
pub fn Station.advance(edit self, clocks: Clocks) {
  claim @follows_advance(old self, clocks)

  before = copy @timeline
  @timeline.advance(clocks)
  for edit quantity in @quantities { let_wait(edit quantity.instruments, before, @timeline) }
}

fn let_wait(edit instruments: List<Instrument>, from: Timeline, to: Timeline) {
  claim instruments.size == old instruments.size
  claim every index, each in instruments {
    has_only_waited(each, (old instruments)[index], from, to)
  }

  has_rebooted = not from.is_same_boot(to.clocks)
  was_away = has_rebooted or to.instant - from.instant >= shortest_absence
  for edit instrument in instruments {
    if has_rebooted { instrument.source.note_reboot() }
    if was_away { instrument.source.note_absence() }
    instrument.source.tick(to.instant)
  }
}

// Takes in a finding for each instrument of each quantity, and returns whether any was new.
pub fn Station.look(edit self, findings: [List<Finding>]) -> Bool {
  proved require findings.size == @quantities.size
  proved require every position, quantity in @quantities {
    findings[position].size == quantity.instruments.size
  }

  claim @follows_look(old self, findings)

  var has_news = false
  now = @timeline.now()
  for position, edit quantity in @quantities {
    invariant every at, each in @quantities {
      earlier = (old @quantities)[at]
      if at < position {
        each.follows_looks(earlier, findings[at], now)
          and each.has_noted_agreements(earlier, findings[at], now.instant)
      } else {
        identical(each, earlier)
      }
    }

    if quantity.has_news(findings[position]) { has_news = true }
    quantity.take_in(findings[position], now)
  }

  has_news
}

// Says that any file may have been written more than once since it was last read.
pub fn Station.note_unread(edit self) {
  claim @keeps_records(old self)

  for edit quantity in @quantities {
    for edit instrument in quantity.instruments { instrument.source.note_unread() }
  }
}

// Takes up a config. What's known of a source is kept as long as it reads the same values from the
// same file, so that no restart, new name, new counter or new clock clears its record.
pub fn Station.configure(edit self, configured: [QuantitySettings]) {
  claim @follows_config(old self, configured)

  @quantities = configured.map(wanted => @take_up_quantity(wanted))
}

fn Station.take_up_quantity(self, wanted: QuantitySettings) -> Quantity {
  claim @hands_on_quantity(wanted, result)

  instruments = wanted.sources.map(source => @take_up(wanted.name, source))
  Quantity { name: wanted.name, unit: wanted.unit, tolerance: wanted.tolerance, instruments }
}

fn Station.take_up(self, quantity_name: Str, wanted: SourceSettings) -> Instrument {
  claim @hands_on(quantity_name, wanted, result)

  earlier = @find_namesake(quantity_name, wanted)
    else @find_renamed(wanted)
    else return @new_instrument(wanted)

  // It keeps the order of its details too, since in another they would hash as new values.
  var instrument = Instrument { ..earlier, name: wanted.name }
  instrument.layout = Layout { ..wanted.layout, details: earlier.layout.details }
  if not wanted.layout.has_same_checks(earlier.layout) { instrument.source.forget_checks() }
  instrument.source.set_rules(wanted.rules)
  instrument
}

// New details make new hashes, but a value that froze or looped still has to be seen to move, and
// one that was outvoted still has to agree.
fn Station.new_instrument(self, wanted: SourceSettings) -> Instrument {
  needs_new_values = @has_source_of_value(wanted, source => source.needs_new_values())
  was_outvoted = @has_source_of_value(wanted, source => source.trust.is_outvoted())
  source = Source.new(wanted.rules, @timeline.instant, needs_new_values, was_outvoted)
  Instrument { name: wanted.name, file: wanted.file, layout: wanted.layout, source }
}

fn Station.has_source_of_value(self, wanted: SourceSettings, matches: fn(Source) -> Bool) -> Bool {
  @quantities.any(quantity => {
    quantity.instruments.any(each => {
      each.file == wanted.file and each.layout.value == wanted.layout.value and matches(each.source)
    })
  })
}

fn reads_alike(instrument: Instrument, wanted: SourceSettings) -> Bool {
  instrument.file == wanted.file and instrument.layout.has_same_values(wanted.layout)
}

// If the same fields are watched twice, each source keeps its own record.
fn Station.find_namesake(self, quantity_name: Str, wanted: SourceSettings) -> Instrument? {
  claim (result is not none) == @has_namesake(quantity_name, wanted)
  claim if result is some(found) {
    found.name == wanted.name and has_same_input(found, wanted) and any quantity in @quantities {
      quantity.name == quantity_name and any each in quantity.instruments { identical(each, found) }
    }
  }

  for quantity in @quantities {
    if quantity.name != quantity_name { continue }
    for each in quantity.instruments {
      if each.name == wanted.name and reads_alike(each, wanted) { return each }
    }
  }

  none
}

// Of several records that could be the source's, it gets the one under its settings that owes most.
fn Station.find_renamed(self, wanted: SourceSettings) -> Instrument? {
  claim (result is not none) == @knows(wanted)
  claim if result is some(found) {
    has_same_input(found, wanted) and any quantity in @quantities {
      any each in quantity.instruments { identical(each, found) }
    }
  }

  @quantities
    .flat_map(quantity => quantity.instruments.filter(each => reads_alike(each, wanted)))
    .max_by(
      each => (
        each.layout.has_same_checks(wanted.layout),
        each.source.rules == wanted.rules,
        each.source.trust.owed,
        each.source.trust.is_outvoted(),
      )
    )
}
