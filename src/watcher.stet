// The loop that looks at the files, and publishes what it makes of them.
import system
import tasks
import ./config { QuantitySettings }
import ./inbox { Inbox }
import ./logbook { UnsentLog }
import ./machine
import ./report { Report }
import ./station { Station }
import ./store { Store }
import ./timeline { shortest_absence }

// The ages in the published file are brought up to date this often, even if nothing has happened.
const refresh_interval = report.lifetime / 3

// The memory is saved this often even without news. Whoever reads it works out the time since, but
// after a reboot that loses the date, any time that wasn't saved is missing from the ages.
const memory_interval = 1m

unique type Watcher {
  inbox: Inbox,
  store: Store,
  station: Station,
  headlines: Map<Text, Text> = Map(),  // what the log last said of each quantity and source
  next_refresh: Duration = 0s,
  memory_due: Duration = 0s,
  is_store_failing: Bool = false,
}

// Watches until the task is canceled.
pub fn run(configured: [QuantitySettings], instruments: Path, state: Path) {
  // It starts afresh only if there's no memory to go on from.
  claim before Station.new(_) { last Store.resume returned none }
  claim before Station.configure(station, wanted) {
    identical(wanted, configured)
      and last machine.clocks returned clocks
      and last Store.resume returned memory
      and if memory is some(saved) { station.follows_advance(saved, clocks) }
  }

  claim before Watcher.go_round(_) { Station.configure called }

  store = Store.open(state)
  var station = store.resume() else Station.new(machine.clocks())
  station.advance(machine.clocks())
  station.configure(configured)
  files = station.quantities.flat_map(quantity => quantity.instruments.map(each => each.file))

  var watcher = Watcher { inbox: Inbox.open(instruments), store, station }
  while not tasks.is_canceled() {
    watcher.go_round()
    _ = UnsentLog.retry()
    watcher.inbox.wait(files)
  }

  watcher.memory_due = watcher.station.timeline.instant
  as_cleanup(() => watcher.write_out(Report.of(watcher.station, is_watching: false)))
}

fn Watcher.go_round(edit self) {
  // The files are judged at the present time, and what's published and saved is the outcome.
  claim before Station.look(station, _) {
    last machine.clocks returned clocks and station.follows_advance(old @station, clocks)
  }

  claim before Report.of(station, _) {
    last Station.look(looked, _) returned _ and identical(station, looked)
  }

  claim before Store.publish(_, published) {
    last Report.of returned made and identical(made, published)
  }

  claim before Store.remember(_, saved) {
    any Report.of(station, _) returned _ { identical(station, saved) }
  }

  // It tries to save any news before it's published.
  claim before Store.publish(_, _) {
    if Station.look returned true { Store.remember called }
  }

  claim if succeeds {
    after Station.look(_, _) returned true { Store.publish called }
  }

  // The next round goes on from this one's outcome.
  claim if succeeds and Station.look called {
    last Station.look(looked, _) returned _ and @station.keeps_records(looked)
  }

  started = machine.clocks().since_boot
  findings = @station.quantities.map(quantity => {
    quantity.instruments.map(
      each => @inbox.read(each.file, each.layout, each.source.rules.correction)
    )
  })

  // The clocks are read after the files, so that no file seems to come from the future.
  if tasks.is_canceled() { return }
  @station.advance(machine.clocks())
  has_news = @station.look(findings)
  if has_news { @memory_due = @station.timeline.instant }
  report = Report.of(@station, is_watching: true)
  has_changed = @log_changes(report)
  if has_news or has_changed or @station.timeline.instant >= @next_refresh { @write_out(report) }

  // If a read hung, what was found in the files before it is already out of date.
  if @station.timeline.clocks.since_boot - started >= shortest_absence { @station.note_unread() }
}

// Logs each change of trust and each switch of source, and returns whether there were any.
fn Watcher.log_changes(edit self, report: Report) -> Bool {
  var has_changed = false
  for headline in report.headlines() {
    if @headlines.get(headline.subject) == headline.state { continue }
    @headlines[headline.subject] = headline.state
    Log.line(system.unquoted_line(headline.text()))
    has_changed = true
  }

  has_changed
}

// A full disk doesn't stop the watch. The published file expires, and is written when there's room.
fn Watcher.write_out(edit self, report: Report) {
  @next_refresh = @station.timeline.instant + refresh_interval
  @save(report) catch e {
    if e.reason is :canceled { return }
    if not @is_store_failing {
      Log.line("can't write to the state folder, and will keep trying: {e}")
    }

    @is_store_failing = true
    return
  }

  if @is_store_failing { Log.line("the state folder can be written again") }
  @is_store_failing = false
}

// The memory comes first, so that a crash can't forget a fault that has been published. If it can't
// be saved, readers still get the report.
fn Watcher.save(edit self, report: Report) {
  @remember() catch e {
    @store.publish(report)
    fail e
  }

  @store.publish(report)
}

fn Watcher.remember(edit self) {
  now = @station.timeline.instant
  if now < @memory_due and @store.is_held() { return }
  @store.remember(@station)
  @memory_due = now + memory_interval
}
