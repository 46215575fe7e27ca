// What the watcher publishes, as JSON for programs and as tables for people.
part report_truth

import json { Json }
import time
import unicode
import ./config { QuantitySettings }
import ./explain
import ./quantity { Instrument, Quantity }
import ./sample { Value }
import ./source { Source }
import ./station { Station }
import ./timeline { Clocks, Instant, Now, first_date, last_date }

// A report is a file too, so it says when to stop believing it.
pub const lifetime = 15s

pub type PublishedTime = Moment where first_date <= it <= last_date

// A file's modification time can be anything. The age beside a date stays exact.
fn nearest_published(date: Moment) -> PublishedTime { min(max(date, first_date), last_date) }

pub data Report {
  published_at: PublishedTime,
  valid_until: PublishedTime,
  is_watching: Bool,
  quantities: List<QuantityReport>,
}

pub data QuantityReport {
  name: Text,
  unit: Text?,
  is_live: Bool,
  source: Text?,
  reading: AgedReading?,
  remarks: List<Text>,
  sources: List<SourceReport>,
}

pub data SourceReport {
  name: Text,
  is_trusted: Bool,
  fault: Text?,
  updates_needed: Int,
  reading: AgedReading?,
  last_update_seconds: time.Seconds?,
  rhythm_seconds: time.Seconds?,
  remarks: List<Text>,
}

// A value leaves the program only in one of these, so it never goes without its age.
pub data AgedReading {
  value: Value,
  age_seconds: time.Seconds,
  measured_at: PublishedTime,
  may_be_older: Bool,
}

pub Report is Json
QuantityReport is Json { writes_null = true }
SourceReport is Json { writes_null = true }

// The station has to have been advanced to the present.
pub fn Report.of(station: Station, is_watching: Bool) -> Report {
  claim result.is_watching == is_watching and result.tells_of(station)

  now = station.timeline.now()
  Report {
    published_at: nearest_published(now.wall),
    valid_until: nearest_published(now.wall + lifetime),
    is_watching,
    quantities: station.quantities.map(quantity => quantity_report(quantity, now)),
  }
}

fn aged_reading(source: Source, now: Now) -> AgedReading? {
  claim shows_reading(result, source, now)

  reading = try source.reading()
  age = reading.age(now.instant)
  AgedReading {
    value: reading.value,
    age_seconds: age,
    measured_at: nearest_published(now.wall - age),
    may_be_older: not reading.is_dated,
  }
}

fn quantity_report(quantity: Quantity, now: Now) -> QuantityReport {
  claim result.tells_of(quantity, now)

  var report = QuantityReport {
    name: quantity.name,
    unit: quantity.unit,
    is_live: false,
    source: none,
    reading: none,
    remarks: [],
    sources: quantity.instruments.map(instrument => source_report(instrument, now)),
  }

  index = quantity.best(now.instant) else return report
  chosen = quantity.instruments[index]
  report.is_live = chosen.source.is_live(now.instant)
  report.source = chosen.name
  report.reading = aged_reading(chosen.source, now)
  if report.is_live {
    report.remarks = remarks_on_choice(quantity, index, now.instant)
  }

  report
}

fn remarks_on_choice(quantity: Quantity, index: Size, now: Instant) -> List<Text> {
  var remarks = List<Text>()
  for passed_over in quantity.instruments[..index] {
    why = if passed_over.source.is_live(now) { "has stood still" } else { "is distrusted" }
    remarks.push("{passed_over.name} {why}")
  }

  reading = quantity.instruments[index].source.reading() else panic("a live source has a reading")
  for witness in quantity.dissenters(index, reading.value, now) {
    remarks.push("{witness.name} disagrees")
  }

  remarks
}

fn source_report(instrument: Instrument, now: Now) -> SourceReport {
  claim result.tells_of(instrument, now)

  source = instrument.source
  is_trusted = source.is_live(now.instant)
  SourceReport {
    name: instrument.name,
    is_trusted,
    fault: if is_trusted { none } else { explain.fault_name(source.trust.fault) },
    updates_needed: source.trust.owed,
    reading: aged_reading(source, now),
    last_update_seconds: if source.latest is none { none } else { now.instant - source.heard },
    rhythm_seconds: source.rhythm.beat(),
    remarks: explain.instrument(instrument, now.instant),
  }
}

pub fn Report.is_all_live(self) -> Bool { @is_watching and @quantities.all(each => each.is_live) }

// One line for the log, which is worth writing whenever its subject's state changes.
pub data Headline { subject: Text, state: Text, remarks: List<Text> }

pub fn Headline.text(self) -> Text { "{@subject}: {with_remarks(@state, @remarks)}" }

pub fn Report.headlines(self) -> List<Headline> {
  var headlines = List<Headline>()
  for quantity in @quantities {
    for source in quantity.sources {
      state = if source.fault is some(fault) { "distrusted, {fault}" } else { "trusted" }
      headlines.push(Headline {
        subject: "{quantity.name}/{source.name}",
        state,
        remarks: source.remarks,
      })
    }

    state = if quantity.is_live and quantity.source is some(name) {
      "live from {name}"
    } else {
      "not live"
    }

    headlines.push(Headline { subject: quantity.name, state, remarks: quantity.remarks })
  }

  headlines
}

pub fn Report.json(self) -> Text { json.encode(self) + "\n" }

pub fn Report.tables(self) -> Text {
  var best: List<List<Text>> = [["QUANTITY", "READING", "AGE", "STATE", "SOURCE"]]
  var sources: List<List<Text>> = [["SOURCE", "READING", "AGE", "UPDATED", "RHYTHM", "STATE"]]
  var remarks = ""
  for quantity in @quantities {
    best.push(quantity.row())
    for source in quantity.sources {
      sources.push(source.row(quantity))
      if not source.remarks.is_empty() {
        remarks.add("{quantity.name}/{source.name}: {source.remarks.join("; ")}\n")
      }
    }
  }

  warning = if @is_watching { "" } else { "THE WATCHER ISN'T RUNNING\n" }
  sections = [warning, unicode.format_table(best, []), unicode.format_table(sources, []), remarks]
  sections.filter(section => not section.is_empty()).join("\n")
}

fn QuantityReport.row(self) -> List<Text> {
  (value, age) = reading_cells(@reading, @unit)
  state = if @is_live { "live" } else { "NOT LIVE" }
  [@name, value, age, state, with_remarks(@source else "-", @remarks)]
}

fn SourceReport.row(self, quantity: QuantityReport) -> List<Text> {
  (value, age) = reading_cells(@reading, quantity.unit)
  updated = if @last_update_seconds is some(span) { "{explain.span(span)} ago" } else { "never" }
  rhythm = if @rhythm_seconds is some(beat) {
    explain.span((beat + 500ms).round_down(1s))
  } else {
    "-"
  }

  state = if @fault is some(fault) { "DISTRUSTED ({fault})" } else { "trusted" }
  ["{quantity.name}/{@name}", value, age, updated, rhythm, state]
}

fn reading_cells(reading: AgedReading?, unit: Text?) -> (Text, Text) {
  shown = reading else return ("-", "-")
  value = if unit is some(name) { "{shown.value} {name}" } else { "{shown.value}" }
  (value, "{explain.span(shown.age_seconds)}{if shown.may_be_older { "+" } else { "" }}")
}

fn with_remarks(text: Str, remarks: [Text]) -> Text {
  if remarks.is_empty() { text } else { "{text} ({remarks.join("; ")})" }
}
