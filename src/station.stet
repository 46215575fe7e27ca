// All that the watcher knows, and how it's carried across a pause, a reboot or a new config.
import bytes { Bytes }
import ./quantity { Finding, Instrument, Quantity }
import ./source { Source }
import ./timeline { Clocks, Timeline }

// The watcher looks every second, so after this long it was stopped or the machine was asleep.
const shortest_absence = 5s

pub data Station { timeline: Timeline, quantities: List<Quantity> = [] }

pub Station is Bytes { is_saved = true }

pub fn Station.new(clocks: Clocks) -> Station { Station { timeline: Timeline.new(clocks) } }

// Brings the station up to the present.
pub fn Station.advance(edit self, clocks: Clocks) {
  has_rebooted = not @timeline.is_same_boot(clocks)
  before = @timeline.instant
  @timeline.advance(clocks)
  now = @timeline.instant

  for edit quantity in @quantities {
    for edit instrument in quantity.instruments {
      if has_rebooted { instrument.source.note_reboot() }
      if has_rebooted or now - before >= shortest_absence { instrument.source.note_absence() }
      instrument.source.tick(now)
    }
  }
}

// Takes in a finding for each instrument of each quantity, and returns whether any was new.
pub fn Station.look(edit self, findings: [List<Finding>]) -> Bool {
  var has_news = false
  now = @timeline.now()
  for position, edit quantity in @quantities {
    for index, finding in findings[position] {
      if quantity.instruments[index].is_news(finding) { has_news = true }
      quantity.look(index, finding, now)
    }
  }

  has_news
}

// Takes up a config. What's known of a source is kept as long as it reads the same fields of the
// same file, so that neither a restart nor a new name clears its record.
pub fn Station.configure(edit self, take configured: List<Quantity>) {
  known = @quantities.flat_map(quantity => quantity.instruments)
  for edit quantity in configured {
    for edit instrument in quantity.instruments {
      rules = instrument.source.rules
      if find_known(known, instrument) is some(earlier) {
        instrument = Instrument { ..earlier, name: instrument.name }
        instrument.source.set_rules(rules)
      } else {
        instrument.source = Source.new(rules, @timeline.instant)
      }
    }
  }

  @quantities = configured
}

// If the same fields are watched twice under different rules, each source keeps its own record.
fn find_known(known: [Instrument], wanted: Instrument) -> Instrument? {
  alike = known.filter(each => each.file == wanted.file and each.layout == wanted.layout)
  alike.first_where(each => each.source.rules == wanted.source.rules) else alike.first()
}
