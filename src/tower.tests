// A helper for tests: a whole station that's run from a config and its files' text, with no ports.
import bytes
import ./bench { at }
import ./config
import ./quantity { Finding, Instrument }
import ./report { QuantityReport, Report, SourceReport }
import ./sample { Unreadable }
import ./station { Station }
import ./timeline { Clocks }

pub data Tower {
  config: Text,
  clocks: Clocks,
  station: Station,
  files: Map<Text, (Text, Moment)> = Map(),
  count: Int = 0,
  counted_from: Int = 0,
}

pub fn Tower.new(config: Str) -> Tower {
  clocks = Clocks { boot_id: "first", since_boot: 1h, wall: at(0s).wall }
  var tower = Tower { config, clocks, station: Station.new(clocks) }
  tower.restart()
  tower
}

// Starts the watcher from its memory, with whatever the config is now.
pub fn Tower.restart(edit self) {
  @station = bytes.try_decode<Station>(bytes.encode(@station)) else panic("a memory reads back")
  @station.advance(@clocks)
  @station.configure(config.parse(@config))
  @look()
}

// Lets time pass with the watcher stopped.
pub fn Tower.pass(edit self, span: Duration) {
  @clocks.since_boot += span
  @clocks.wall += span
}

// Starts the machine again, but not yet the watcher.
pub fn Tower.reboot(edit self) {
  @clocks = Clocks { ..@clocks, boot_id: "after {@clocks.boot_id}", since_boot: 0s }
}

pub fn Tower.restart_counters(edit self) { @counted_from = @count + 1 }

pub fn Tower.watch_for_a_minute(edit self) {
  for _ in 0..15 {
    @pass(4s)
    @look()
  }
}

// Writes these fields of a JSON object, and a rising count as `n`.
pub fn Tower.write(edit self, file: Str, fields: Str) {
  @count += 1
  @files[file] = ("\{{fields},\"n\":{@count - @counted_from}}", @clocks.wall)
}

pub fn Tower.look(edit self) {
  findings = @station.quantities.map(quantity => quantity.instruments.map(each => @find(each)))
  @station.advance(@clocks)
  _ = @station.look(findings)
}

fn Tower.find(self, instrument: Instrument) -> Finding {
  (text, modified) =
    @files.get(instrument.file) else return :unreadable(Unreadable { reason: "it's missing" })
  :found(sample.parse(text, modified, instrument.layout)) catch problem { :unreadable(problem) }
}

// Returns the report on the first quantity.
pub fn Tower.quantity(self) -> QuantityReport { Report.of(@station, true).quantities[0] }

pub fn Tower.source(self, index: Size = 0) -> SourceReport { @quantity().sources[index] }
