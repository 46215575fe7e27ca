// A slow, plain model of the rules on trust, age and giving way in README.md and NOTES.md, for one
// quantity. It sees only the files and the clocks, and has to stay free of the code that it checks.
import ./quantity { Finding }
import ./report { QuantityReport }
import ./sample { Sample, Unreadable, Value }
import ./source { Rules }
import ./timeline { Clocks, Instant, Now }

const tolerance = 10.0

data Change { values: Text, waited: Int, dated: Instant, seen: Instant }

fn values_of(sample: Sample) -> Text { "{sample.value} {sample.details}" }

fn date_of(sample: Sample, now: Now) -> Instant {
  written = [now.wall, sample.modified, sample.stamp else now.wall].sorted()[0]
  now.instant - (now.wall - written)
}

// The stories that have a noise or a range only use numbers that a float holds exactly.
fn number(value: Value) -> F64 { value.float() else panic("the stories only have numbers") }

// A loop that has been caught.
data Circuit {
  lap: List<Text>,
  run: List<Text>,  // the values since it last broke its order, or the watcher was away
  kept: Int = 0,    // the changes in order since it last broke it
  breaks: Int = 0,  // since it last went round in order
}

fn Circuit.fits(self, run: [Text]) -> Bool {
  any start in 0..@lap.size {
    every at, values in run { @lap[(start + at) % @lap.size] == values }
  }
}

fn Circuit.keeps_order(edit self, values: Str) -> Bool {
  @run.push(values)
  if not @fits(@run) {
    self = Circuit { lap: @lap, run: [values], breaks: @breaks + 1 }
    return false
  }

  @kept += 1
  if @kept >= @lap.size { @breaks = 0 }
  true
}

pub data Judge {
  rules: Rules,
  file: (Sample, Now)? = none,  // what the file last held, and when that was first seen
  updates: List<Instant> = [],
  changes: List<Change> = [],  // of its exact values in range, starting with the first
  reading: Sample? = none,
  moves: List<Instant> = [],  // when an update gave it a new reading
  calm_from: Instant = 0s,
  appeared: Instant = 0s,  // the date that the file's present values first had
  waited: Int = 0,
  measured: Instant = 0s,
  may_be_older: Bool = true,
  fault: Text = "unproven",
  good_updates: Int = 0,  // since the fault
  needs_new_values: Bool = false,
  is_outvoted: Bool = false,
  is_rewritten: Bool = false,
  was_away: Bool = false,
  last_read: Instant = 0s,
  is_unreadable: Bool = false,
  chance_record: Int = 0,
  open_repeat: Int = 0,
  loop_broke_at: Int? = none,  // how many changes there were by then
  circuit: Circuit? = none,
  disputed_since: Instant? = none,
  was_agreed_with: Bool = false,  // since it got its present reading
  contradicted: List<Bool> = [],  // for each update
}

fn Judge.owed(self) -> Int { max(@rules.recovery - @good_updates, 0) }

pub fn Judge.is_live(self) -> Bool { @owed() == 0 }

pub fn Judge.patience(self) -> Duration {
  recent = @updates.last_items(17)
  if recent.size < 4 { return @rules.max_silence }
  gaps = List.filled_by(recent.size - 1, index => recent[index + 1] - recent[index]).sorted()
  min(gaps[gaps.size * 3 / 4] * 3 + 1s, @rules.max_silence)
}

pub fn Judge.distrust(edit self, fault: Str) {
  @fault = fault
  @good_updates = 0
  if fault is "frozen" | "looping" { @needs_new_values = true }
  if fault == "outvoted" { @is_outvoted = true }
}

fn Judge.is_late(self, now: Instant) -> Bool { now - (@updates.last() else 0s) > @patience() }

fn Judge.corrected(self, sample: Sample) -> Value? {
  correction = @rules.correction else return sample.value
  exact = number(sample.value) * number(correction.scale) + number(correction.offset)
  if not exact.is_finite() { return none }
  whole = exact.floor()
  Value.of(whole + ((exact - whole) * 1e6).round() / 1e6 + 0.0)
}

fn Judge.shown(self) -> Value? { @corrected(try @reading) }

fn Judge.allows(self, sample: Sample) -> Bool {
  value = @corrected(sample) else return false
  is_low = @rules.min is some(low) and number(value) < number(low)
  is_high = @rules.max is some(high) and number(value) > number(high)
  not is_low and not is_high
}

fn Judge.is_new(self, sample: Sample) -> Bool {
  if not @allows(sample) { return false }
  reading = @reading else return true
  noise = @rules.noise else return values_of(sample) != values_of(reading)
  (some(value), some(shown)) = (@corrected(sample), @shown()) else panic("both are in range")
  sample.details != reading.details or (number(value) - number(shown)).abs() > number(noise)
}

fn Judge.is_change(self, sample: Sample) -> Bool {
  @allows(sample) and @changes.last()?.values != values_of(sample)
}

// Returns the dates that these values have come with, oldest first.
fn Judge.laps(self, values: Str) -> List<Instant> {
  @changes.filter(change => change.values == values).map(each => each.dated).sorted()
}

fn Judge.date_from_first(edit self, values: Str) {
  @measured = min(@measured, @laps(values)[0])
  @may_be_older = true
}

pub fn Judge.set_rules(edit self, rules: Rules) {
  if rules == @rules { return }
  @rules = rules
  @distrust("unproven")
  (last, then) = copy @file else return
  had_reading = @reading is not none
  if @reading is some(reading) and not @allows(reading) { @reading = none }
  if @is_change(last) { _ = @add_change(last, @appeared, then.instant) }
  if @is_new(last) {
    @reading = last
    @was_agreed_with = false
    @may_be_older = true
    if not had_reading {
      @measured = @appeared
      @calm_from = max(@calm_from, @appeared)
    }
  }

  if rules.never_repeats and @changes.last() is some(change) and @laps(change.values).size > 1 {
    @needs_new_values = true
    @date_from_first(change.values)
  }
}

fn Judge.date_fault(self, sample: Sample, now: Now) -> Text? {
  slack = @rules.clock_slack
  lag = now.wall - (sample.stamp else now.wall)
  if @file is some((before, then)) and sample.stamp is some(stamp) and before.stamp is some(last) {
    passed = now.instant - then.instant
    set_back = max(passed - (now.wall - then.wall), 0s)
    if stamp < last - set_back { return "clock_back" }
    if lag > slack and last <= stamp < last + passed / 2 { return "clock_crawls" }
  }

  if sample.modified < now.wall - slack { return "old_file" }
  if lag > slack { "clock_behind" } else if lag < -slack { "clock_ahead" } else { none }
}

// No story is long enough for a counter to wrap.
fn Judge.counter_fault(self, sample: Sample) -> Text? {
  (before, _) = try @file
  step = (try sample.counter) - (try before.counter)
  if step == 0 { "counter_stuck" } else if step < 0 { "counter_back" } else { none }
}

// Returns how long before now the last changes first came, counted in changes.
fn Judge.distance_of_repeat(self, length: Size) -> Size? {
  last = @changes.size - length
  for start in 0..last {
    is_same = every at in 0..length {
      @changes[start + at].waited == @changes[last + at].waited
        and @changes[start + at].values == @changes[last + at].values
    }

    if is_same { return last - start }
  }

  none
}

// Any three laps will do for a source that's already in a loop.
fn Judge.size_of_three_laps(self, now: Instant) -> Size? {
  is_caught = @circuit is not none
  recent = @changes.filter(each => is_caught or now - each.seen <= 24h).map(each => each.values)
  for size in 1..=recent.size / 3 {
    lap = recent.last_items(size)
    is_varied = Set.of(lap).size >= if is_caught { 2 } else { 5 }
    if is_varied and recent.last_items(3 * size) == lap + lap + lap { return size }
  }

  none
}

// Says whether its last change keeps to a loop's order, or shows a new loop.
fn Judge.is_in_loop(edit self, replay_distance: Size?) -> Bool {
  last = @changes[@changes.size - 1]
  if edit @circuit is some(circuit) and circuit.keeps_order(last.values) { return true }
  if (@size_of_three_laps(last.seen) else replay_distance) is some(size) {
    lap = @changes.last_items(size).map(change => change.values)
    @circuit = Circuit { lap, run: lap }
    return true
  }

  if @circuit?.breaks == 3 { @circuit = none }
  false
}

type Novelty = believable | suspect | looping

fn Judge.add_change(edit self, sample: Sample, dated: Instant, seen: Instant) -> Novelty {
  is_familiar = @changes.any(change => change.values == values_of(sample))
  @changes.push(Change { values: values_of(sample), waited: @waited, dated, seen })
  @waited = 0

  var length: Size = 0
  while @distance_of_repeat(length + 1) is not none { length += 1 }
  if length <= @open_repeat { @chance_record = max(@chance_record, @open_repeat) }
  values = Set.of(@changes.last_items(length).map(change => change.values))
  is_replay = length >= 128 or length - 2 * @chance_record >= if values.size > 2 { 6 } else { 16 }
  if @is_in_loop(if is_replay { @distance_of_repeat(length) } else { none }) {
    @open_repeat = 0
    @loop_broke_at = @changes.size
    return :looping
  }

  @open_repeat = length
  if is_familiar and @loop_broke_at is some(size) and @changes.size - length <= size + 2 {
    return :suspect
  }

  @loop_broke_at = none
  if length > @chance_record { :suspect } else { :believable }
}

fn Judge.update(edit self, sample: Sample, now: Now, is_contradicted: Bool, is_opposed: Bool) {
  var fault = @counter_fault(sample) else @date_fault(sample, now)
  var is_good = not is_contradicted and not @is_late(now.instant)
  if @is_outvoted and is_opposed { is_good = false }
  if not @is_new(sample) {
    if now.instant - @calm_from > @rules.calm {
      @needs_new_values = true
      if fault != "counter_stuck" { fault = "frozen" }
    }

    came_stale = @calm_from - @measured > @rules.clock_slack
    if sample.counter is none or @needs_new_values or came_stale { is_good = false }
    if @is_change(sample) and copy @reading is some(reading) {
      novelty = @add_change(sample, date_of(sample, now), now.instant)
      if novelty is not :believable { is_good = false }
      if novelty is :looping or @rules.never_repeats {
        fault = "looping"
        @date_from_first(values_of(reading))
      }
    } else {
      @waited += 1
    }

    if not @allows(sample) { fault = "out_of_range" }
  } else {
    @reading = sample
    @was_agreed_with = false
    @moves.push(now.instant)
    @calm_from = now.instant
    @measured = date_of(sample, now)
    novelty = @add_change(sample, @measured, now.instant)
    is_banned = @rules.never_repeats and @laps(values_of(sample)).size > 1
    if novelty is :looping or is_banned { fault = "looping" }
    @may_be_older =
      fault is not none or novelty is not :believable or @is_late(now.instant) or @was_away
    if is_banned or (novelty is not :believable and (fault is not none or not @is_live())) {
      @measured = @laps(values_of(sample))[0]
      @appeared = @measured
      is_good = false
    }
  }

  @contradicted.push(is_contradicted)
  if fault is none and @contradicted.last_items(3) == [true, true, true] { fault = "outvoted" }
  if fault is some(found) { @distrust(found) } else if is_good { @good_updates += 1 }
  if @is_live() {
    @needs_new_values = false
    @is_outvoted = false
  }

  @updates.push(now.instant)
}

fn Judge.look(edit self, sample: Sample, now: Now, is_contradicted: Bool, is_opposed: Bool) {
  if @file is some((before, _)) {
    if sample == before { return }
    is_same = values_of(sample) == values_of(before)
    if not is_same { @appeared = date_of(sample, now) }
    is_back = @allows(sample) and not @is_change(sample) and not @is_new(sample)
    @is_rewritten = (is_same or is_back)
      and if sample.counter is none {
        sample.stamp is not none and sample.stamp == before.stamp
      } else {
        sample.counter == before.counter
      }

    if not @is_rewritten { @update(sample, now, is_contradicted, is_opposed) }
  } else {
    @appeared = date_of(sample, now)
    @calm_from = now.instant
    if @date_fault(sample, now) is some(fault) { @distrust(fault) }
    if @allows(sample) {
      @reading = sample
      @measured = @appeared
      _ = @add_change(sample, @appeared, now.instant)
    } else {
      @distrust("out_of_range")
    }

    @updates.push(now.instant)
  }

  @file = (sample, now)
}

fn Judge.note_read(edit self, finding: Finding, now: Instant) {
  if @is_unreadable and now >= @last_read + 5s { @was_away = true }
  @is_unreadable = finding is :unreadable(_)
  if not @is_unreadable { @last_read = now }
}

fn Judge.may_vote(self, since: Instant) -> Bool {
  @moves.count(moved => moved > since) >= if @may_be_older { 2 } else { 1 }
}

fn Judge.is_peer(self, now: Instant) -> Bool {
  if @is_late(now) or @is_outvoted { return false }
  @is_live() or @fault is "silent" | "rebooted" | "counter_back" | "unproven"
}

pub data Panel { judges: List<Judge>, clocks: Clocks, time: Instant = 0s }

pub fn Panel.advance(edit self, clocks: Clocks) {
  has_rebooted = clocks.boot_id != @clocks.boot_id
  passed = if has_rebooted {
    max(clocks.wall - @clocks.wall, clocks.since_boot)
  } else {
    clocks.since_boot - @clocks.since_boot
  }

  @clocks = clocks
  @time += passed
  for edit judge in @judges {
    if has_rebooted {
      judge.distrust("rebooted")
      judge.may_be_older = true
    }

    if has_rebooted or passed >= 5s {
      judge.was_away = true
      if edit judge.circuit is some(circuit) and circuit.fits(circuit.run) { circuit.run = [] }
      if judge.loop_broke_at is not none {
        judge.loop_broke_at = judge.changes.size
        judge.open_repeat = 0
      }
    }

    if judge.is_late(@time) {
      judge.distrust(if judge.is_rewritten { "rewritten" } else { "silent" })
    }
  }
}

fn agree(first: Value, second: Value) -> Bool {
  first.float() is some(a) and second.float() is some(b) and a - tolerance <= b <= a + tolerance
}

fn agrees_with_none(reading: Value?, others: [Value]) -> Bool {
  reading is some(value) and not others.any(other => agree(other, value))
}

fn two_agree(values: [Value]) -> Bool {
  any second in 0..values.size { values[..second].any(first => agree(first, values[second])) }
}

// An outvoted source is held against what the others have written by the same look.
pub fn Panel.order(self) -> List<Size> {
  List.filled_by<Size>(@judges.size, index => index).sorted_by(index => @judges[index].is_outvoted)
}

pub fn Panel.look(edit self, index: Size, finding: Finding) {
  if finding is :found(sample) and @judges[index].corrected(sample) is none {
    return @look(index, :unreadable(Unreadable { reason: "it's too large" }))
  }

  @judges[index].note_read(finding, @time)
  :found(sample) = finding else return
  since = @judges[index].disputed_since else @time
  var others = List<Value>(), votes = List<Value>(), peers = List<Value>()
  for other, judge in @judges {
    theirs = judge.shown() else continue
    if other != index and judge.is_peer(@time) { peers.push(theirs) }
    if other == index or not judge.is_live() { continue }
    others.push(theirs)
    if judge.may_vote(since) { votes.push(theirs) }
  }

  edit judge = @judges[index]
  ours = if judge.is_new(sample) { judge.corrected(sample) } else { judge.shown() }
  is_disputed = not others.is_empty() and agrees_with_none(ours, others)
  is_opposed = two_agree(peers) and agrees_with_none(ours, peers)
  judge.disputed_since = if is_disputed { since } else { none }
  now = Now { instant: @time, wall: @clocks.wall }
  judge.look(sample, now, is_disputed and two_agree(votes), is_opposed)
  judge.was_away = false
}

fn Panel.live_besides(self, index: Size) -> List<Judge> {
  (@judges[..index] + @judges[index + 1..]).filter(judge => judge.is_live())
}

fn Panel.has_live_ally(self, index: Size) -> Bool {
  others = @live_besides(index).filter_map(judge => judge.shown())
  @judges[index].is_live() and not agrees_with_none(@judges[index].shown(), others)
}

// Changes that are seen together are one moment, so this comes after every file's look.
pub fn Panel.compare(edit self) {
  for index in 0..@judges.size {
    if @has_live_ally(index) { @judges[index].was_agreed_with = true }
  }
}

fn Panel.gives_way(self, index: Size) -> Bool {
  judge = @judges[index]
  needed = if judge.was_agreed_with { 1 } else { 3 }
  @time - judge.calm_from > judge.patience()
    and not @has_live_ally(index)
    and @live_besides(index).any(spare => spare.moves.count(at => at > judge.calm_from) >= needed)
}

// Expects the report to say of each source just what the model does.
pub fn Panel.check(self, report: QuantityReport) {
  expect report.is_live == @judges.any(judge => judge.is_live())
  expect report.sources.size == @judges.size
  for index, judge in @judges {
    if judge.is_live() and not @gives_way(index) {
      expect report.source == report.sources[index].name
      break
    }
  }

  for index, judge in @judges {
    source = report.sources[index]
    expect source.fault == if judge.is_live() { none } else { some(judge.fault) }
    expect source.is_trusted == judge.is_live() and source.updates_needed == judge.owed()
    expect source.last_update_seconds == judge.updates.last().map(update => @time - update)
    expect source.reading?.value == judge.shown()
    reading = source.reading else continue
    expect reading.age_seconds == @time - judge.measured
    expect reading.may_be_older == judge.may_be_older
  }
}
