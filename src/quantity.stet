// Picks the best reading of one quantity, such as the wind, from the instruments that measure it.
import ./sample { Layout, Sample, Unreadable, Value }
import ./source { Rules, Source }
import ./timeline { Instant, Now }

pub data Instrument {
  name: Text,
  file: Text,
  layout: Layout,
  source: Source,
  trouble: Text? = none,  // why the file can't be read at present
}

pub fn Instrument.new(
  name: Str,
  file: Str,
  layout: Layout,
  rules: Rules,
  now: Instant,
) -> Instrument {
  Instrument { name, file, layout, source: Source.new(rules, now) }
}

pub data Quantity {
  name: Text,
  unit: Text? = none,
  instruments: List<Instrument>,  // in order of preference, so all but the first are spares
}

// What a look at an instrument's file found.
pub type Finding = found(Sample) | unreadable(Unreadable)

pub fn Quantity.look(edit self, index: Size, finding: Finding, now: Now) {
  require index < @instruments.size

  edit instrument = @instruments[index]
  match finding {
    :found(sample) => {
      instrument.trouble = none
      instrument.source.look(sample, now)
    }
    // A file may be caught half written, so this is only a missed update.
    :unreadable(problem) => instrument.trouble = problem.reason
  }
}

pub data Best {
  index: Size,  // of its instrument
  value: Value,
  age: Duration,
  is_dated: Bool,
  is_live: Bool,
}

// Returns the reading to show. If no source is live, it's the youngest reading that there is.
pub fn Quantity.best(self, now: Instant) -> Best? {
  claim (result is none) == @instruments.all(each => each.source.latest is none)

  // It's called live just when its source is, and it is whenever any source is.
  claim if result is some(best) {
    best.index < @instruments.size
      and best.is_live == @instruments[best.index].source.is_live(now)
      and best.is_live == @instruments.any(each => each.source.is_live(now))
  }

  // The value and the age belong together.
  claim if result is some(best) {
    @instruments[best.index].source.latest is some(latest)
      and identical(best.value, latest.reading.value)
      and best.age == now - latest.reading.measured
      and best.is_dated == latest.reading.is_dated
  }

  index = try (@first_live(now) else @youngest())
  source = @instruments[index].source
  reading = source.latest?.reading else panic("only a source with a reading is picked")
  Best {
    index,
    value: reading.value,
    age: reading.age(now),
    is_dated: reading.is_dated,
    is_live: source.is_live(now),
  }
}

fn Quantity.first_live(self, now: Instant) -> Size? {
  @instruments.find_where(each => each.source.is_live(now))
}

fn Quantity.youngest(self) -> Size? {
  var youngest: Size? = none, measured = 0s
  for index, instrument in @instruments {
    latest = instrument.source.latest else continue
    if youngest is none or latest.reading.measured > measured {
      youngest = index
      measured = latest.reading.measured
    }
  }

  youngest
}
