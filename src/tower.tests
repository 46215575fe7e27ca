// A helper for tests: a whole station that's run from a config and its files' text, with no ports.
import bytes
import codec
import ./bench
import ./config
import ./model { Judge, Panel }
import ./quantity { Finding, Instrument }
import ./report { QuantityReport, Report, SourceReport }
import ./sample { Layout, Unreadable }
import ./station { Station }
import ./store
import ./timeline { Clocks }

pub data Tower {
  config: Text,
  clocks: Clocks,
  station: Station,
  files: Map<Text, (Text, Moment)> = Map(),
  count: Int = 0,
  counted_from: Int = 0,
}

pub fn Tower.new(config: Str) -> Tower {
  clocks = bench.clocks(0s)
  var tower = Tower { config, clocks, station: Station.new(clocks) }
  tower.restart()
  tower
}

// Returns a watcher that has stopped, with a memory in base64, after `count` writes.
pub fn Tower.from_memory(memory: Str, config: Str, count: Int) -> Tower {
  saved = codec.from_base64(memory.replace("\n", "")) else panic("it's base64")
  station = store.decode(saved) else panic("it still opens")
  Tower { config, clocks: station.timeline.clocks, station, count }
}

// Starts the watcher from its memory, with whatever the config is now.
pub fn Tower.restart(edit self) {
  @station = bytes.try_decode<Station>(bytes.encode(@station)) else panic("a memory reads back")
  @station.advance(@clocks)
  @station.configure(config.parse(@config))
  @look()
}

// Lets time pass with the watcher stopped.
pub fn Tower.pass(edit self, span: Duration) {
  @clocks.since_boot += span
  @clocks.wall += span
}

// Starts the machine again, but not yet the watcher.
pub fn Tower.reboot(edit self) {
  @clocks = Clocks { ..@clocks, boot_id: "after {@clocks.boot_id}", since_boot: 0s }
}

pub fn Tower.restart_counters(edit self) { @counted_from = @count + 1 }

pub fn Tower.watch_for(edit self, span: Duration) {
  end = @clocks.wall + span
  while @clocks.wall < end {
    @pass(min(4s, end - @clocks.wall))
    @look()
  }
}

pub fn Tower.watch_for_a_minute(edit self) { @watch_for(1m) }

// Writes these fields of a JSON object, and a rising count as `n`.
pub fn Tower.write(edit self, file: Str, fields: Str) {
  @count += 1
  @files[file] = ("\{{fields},\"n\":{@count - @counted_from}}", @clocks.wall)
}

// Gives a file a new modification time, half a minute later.
pub fn Tower.touch(edit self, file: Str) {
  @watch_for(30s)
  @files[file] = (@files[file].0, @clocks.wall)
  @look()
}

pub fn Tower.look(edit self) {
  findings = @station.quantities.map(quantity => quantity.instruments.map(each => @find(each)))
  @station.advance(@clocks)
  _ = @station.look(findings)
}

fn Tower.find(self, instrument: Instrument) -> Finding {
  (text, modified) =
    @files.get(instrument.file) else return :unreadable(Unreadable { reason: "it's missing" })
  :found(
    sample.parse(text, modified, instrument.layout, instrument.source.rules.correction)
  ) catch problem {
    :unreadable(problem)
  }
}

// Returns the report on the first quantity.
pub fn Tower.quantity(self) -> QuantityReport { Report.of(@station, true).quantities[0] }

pub fn Tower.source(self, index: Size = 0) -> SourceReport { @quantity().sources[index] }

// Returns what's shown of the quantity, such as "40 from a; b disagrees" or "5 from b, not live".
pub fn Tower.shown(self) -> Text {
  wind = @quantity()
  (some(reading), some(source)) = (wind.reading, wind.source) else return "nothing"
  warning = if wind.is_live { "" } else { ", not live" }
  (["{reading.value} from {source}{warning}"] + wind.remarks).join("; ")
}

pub fn Tower.shown_age(self) -> Duration? { @quantity().reading?.age_seconds }

// Returns the source's state and age, such as "looping, needs 3, 8m+".
pub fn Tower.state(self) -> Text {
  source = @source()
  reading = source.reading else panic("it has written")
  expect reading.age_seconds == reading.age_seconds.round_down(1m)
  age = "{reading.age_seconds / 1m}m{if reading.may_be_older { "+" } else { "" }}"
  fault = source.fault else return "live, {age}"
  "{fault}, needs {source.updates_needed}, {age}"
}

// Each source has a file of its own name.
pub const names: List<Text> = ["a", "b", "c", "d"]

// Returns one quantity with the sources a, b and so on. Each setting has a comma after it.
pub fn config_with(
  settings: [Str],
  tolerance: Int? = none,
  calm: Duration = 630s,
  has_counter: Bool = true,
) -> Text {
  common = (if has_counter { `"counter":"n",` } else { "" }) + "\"calm\":\"{calm}\""
  sources = List.filled_by(settings.size, index => {
    `{SETTINGS"name":"NAME","file":"NAME","value":"v",COMMON}`
      .replace("NAME", names[index])
      .replace("SETTINGS", settings[index])
      .replace("COMMON", common)
  })

  compared = if tolerance is some(amount) { "\"tolerance\":{amount}," } else { "" }
  `{"quantities":[{"name":"wind",` + compared + `"sources":[` + sources.join(",") + "]}]}"
}

// Returns a config of `count` sources with no other settings, which may differ by 10.
pub fn compared(count: Size = 2, calm: Duration = 1h) -> Text {
  config_with(List.filled<Str>(count, ""), tolerance: 10, calm: calm)
}

// Has each of a, b and so on write its value, if it has one.
pub fn Tower.write_each(edit self, values: [F64?], detail: Int = 0) {
  for index, value in values {
    if value is some(given) { @write(names[index], "\"v\":{given},\"d\":{detail}") }
  }
}

// Has them write these values at the next minute, with the watcher looking.
pub fn Tower.give_each(edit self, values: [F64?], detail: Int = 0) {
  @watch_for_a_minute()
  @write_each(values, detail)
  @look()
}

// Has a write these values, one a minute.
pub fn Tower.give(edit self, values: [F64], detail: Int = 0) {
  for value in values { @give_each([value], detail) }
}

// Has a write what isn't a plain number, as fields of a JSON object, at the next minute.
pub fn Tower.give_fields(edit self, fields: Str) {
  @watch_for_a_minute()
  @write("a", fields)
  @look()
}

// Returns a lone source with these settings, which has written these values.
pub fn having_given(values: [F64], settings: Str) -> Tower {
  var tower = Tower.new(config_with([settings]))
  tower.give(values)
  tower
}

pub fn Tower.restart_with(edit self, settings: Str) {
  @config = config_with([settings])
  @restart()
}

// Returns the first source's reading and state, such as "40: live, 5m".
pub fn Tower.summary(self) -> Text {
  source = @source()
  reading = source.reading else return "no reading: {source.fault else "live"}"
  "{reading.value}: {@state()}"
}

// Returns the slow model of a tower that hasn't yet seen a file.
pub fn Tower.new_panel(self) -> Panel {
  judges = config.parse(@config)[0].sources.map(each => Judge { rules: each.rules })
  Panel { judges, clocks: @clocks }
}

// Shows the model the files that the watcher has just looked at, and expects the two to agree.
pub fn Tower.check_against(self, edit panel: Panel) {
  layout = Layout { value: "v", details: ["d"], counter: "n", spells_details: true }
  panel.advance(@clocks)
  for index in panel.order() {
    (text, modified) = @files.get(names[index]) else continue
    panel.look(index, :found(sample.parse(text, modified, layout)))
  }

  panel.compare()
  panel.check(@quantity())
}
