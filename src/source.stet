// Judges one source from the samples that are found in its file. It uses no ports.
//
// A source's *values* are its value and its details. They're *new* if they replace its reading, and
// so not if they stay the same, only waver or are out of range. A *change* is any step to other
// values in range, however small. Trust and giving way go by new values, and loops by changes.
part source_steps, source_upgrade

import bytes { Bytes }
import ./evidence { Sighting }
import ./history { Assessment, History }
import ./rhythm { Rhythm }
import ./sample { Correction, Sample, Value, are_apart }
import ./timeline { Instant, Now }
import ./trust { Fault, Recovery, Trust, Verdict }

// A gust can reach one instrument before the others, so one odd update isn't a fault.
const updates_to_outvote = 3

// A failed instrument may twitch, so one new reading doesn't show that a source keeps moving.
pub const readings_to_keep_moving = 3

pub type Period = Duration where it >= 0s

pub data Rules {
  calm: Period,         // how long the values may stay the same
  max_silence: Period,  // the longest wait for an update, whatever rhythm is learned
  clock_slack: Period,  // how far a file's dates may be from this machine's
  recovery: Recovery,
  never_repeats: Bool = false,  // whether only a replay could bring back earlier values
  noise: Value? = none,         // how far a value may be from the reading, and only waver
  min: Value? = none,
  max: Value? = none,
  correction: Correction? = none,  // noise, min and max are held against corrected values
} where noise is none or not never_repeats

fn Rules.try_correct(self, given: Value) -> Value? {
  if @correction is some(correction) { correction.apply(given) } else { given }
}

fn Rules.correct(self, given: Value) -> Value {
  @try_correct(given) else panic("a value that can't be corrected is a missed update")
}

fn Rules.range_fault(self, value: Value) -> Fault? {
  claim if @allows(value) {
    result is none
  } else {
    result is some(:out_of_range(given, _)) and given == value
  }

  if @min is some(low) and not low.is_at_most(value) { return :out_of_range(value, :min(low)) }
  if @max is some(high) and not value.is_at_most(high) { return :out_of_range(value, :max(high)) }
  none
}

// Says whether a value that the instrument gave is in range, once it's corrected.
fn Rules.admits(self, given: Value) -> Bool {
  @try_correct(given) is some(value) and @range_fault(value) is none
}

fn Rules.is_within_noise(self, first: Value, second: Value) -> Bool {
  @noise?.float() is some(noise)
    and first.float() is some(a)
    and second.float() is some(b)
    and not are_apart(a, b, noise)
}

// Says whether they have the same noise, range and correction, which turn values into readings.
pub fn Rules.makes_same_readings(self, other: Rules) -> Bool {
  @noise == other.noise
    and @min == other.min
    and @max == other.max
    and @correction == other.correction
}

pub data Reading {
  value: Value,
  fingerprint: u64,  // of the sample that it came in
  measured: Instant,  // when these values first appeared
  is_dated: Bool,  // false if they may be older, as when they were there before the watcher was
  uncorrected: Value? = none,  // what the instrument gave, if the source has a correction
}

pub fn Reading.given(self) -> Value { @uncorrected else @value }

// This starts from what the instrument gave, so it replaces any earlier correction.
fn Reading.corrected_by(self, rules: Rules) -> Reading {
  uncorrected: Value? = if rules.correction is none { none } else { @given() }
  Reading { ..self, value: rules.correct(@given()), uncorrected }
}

pub fn Reading.age(self, now: Instant) -> Duration { now - @measured }

pub data Latest {
  sighting: Sighting,
  appeared: Instant,  // when the sighting's values first appeared, even if they aren't the reading
  reading: Reading?,
  changed: Instant,  // when the watcher saw the reading change, which starts a calm period
  has_same_details: Bool = true,  // whether the sighting's details are the reading's
}

fn Latest.came_stale(self, rules: Rules) -> Bool {
  @reading is some(reading) and @changed - reading.measured > rules.clock_slack
}

// Returns what's known after a sighting that leaves the reading as it is.
fn Latest.followed_by(self, sighting: Sighting) -> Latest {
  sample = sighting.sample
  is_same = sample.fingerprint == @sighting.sample.fingerprint
  Latest {
    ..self,
    sighting,
    appeared: if is_same { @appeared } else { sighting.measured() },
    has_same_details: @reading is some(reading)
      and sample.has_details_of(reading.given(), reading.fingerprint),
  }
}

// Says whether the sighting's values should take the reading's place.
fn Latest.has_new_values(self, rules: Rules) -> Bool {
  sample = @sighting.sample
  if not rules.admits(sample.value) { return false }
  reading = @reading else return true
  wavers = @has_same_details and rules.is_within_noise(rules.correct(sample.value), reading.value)
  sample.fingerprint != reading.fingerprint and not wavers
}

// Holds the reading, and the last values that were given, against a new noise, range or correction.
fn Latest.review(edit self, rules: Rules, edit history: History) {
  replaced = copy @reading
  if replaced is some(reading) {
    @reading = if rules.admits(reading.given()) { reading.corrected_by(rules) } else { none }
  }

  Sample { value, fingerprint, .. } = @sighting.sample
  if rules.admits(value) and history.latest_values() != fingerprint {
    _ = history.add_change(fingerprint, @appeared, @sighting.at.instant)
  }

  if not @has_new_values(rules) { return }
  measured = replaced?.measured else @appeared
  @reading = Reading { value, fingerprint, measured, is_dated: false }.corrected_by(rules)
  if replaced is none { @changed = max(@changed, measured) }
}

fn Latest.as_remembered(self) -> Latest {
  Latest { ..self, sighting: Sighting { ..@sighting, sample: @sighting.sample.as_remembered() } }
}

fn Latest.backdate(edit self, first_seen: Instant) {
  edit reading = @reading else return
  reading.measured = min(reading.measured, first_seen)
  reading.is_dated = false
}

// What related instruments make of a sample.
pub type Dissent =
  | unopposed
  | held_back     // The source has been outvoted, and its peers are still against it.
  | contradicted  // It counts toward being outvoted.

pub type Source {
  pub readonly rules: Rules,
  pub readonly trust: Trust,
  pub readonly latest: Latest? = none,
  pub readonly heard: Instant,  // the time of its last update, or when the watcher began to wait
  pub readonly rhythm: Rhythm = Rhythm.new(),
  history: History = History.new(),
  contradictions: Int = 0,  // how many updates in a row related instruments have contradicted
  was_unwatched: Bool = false,  // whether a write may have been missed since the last look
  rewrites: Int = 0,  // the writes since the last update
  new_readings: List<Instant> = [],  // when the watcher saw each of the last few
}
  claim @trust.owed <= @rules.recovery

  // A `memory` that breaks a claim is taken for damaged. So this one ties saved readings to
  // `Correction.apply`, down to its rounding.
  claim if @latest is some(latest) { latest.keeps_to_range(@rules) }

  // A trusted source's last update came within its calm period, and its values came fresh.
  claim if @trust.is_trusted() {
    @latest is some(latest)
      and latest.reading is not none
      and @heard - latest.changed <= @rules.calm
      and not latest.came_stale(@rules)
  }

// The field keeps the name that earlier versions saved it under.
pub Source is Bytes { new_readings as "changes" }

pub fn Source.new(
  rules: Rules,
  now: Instant,
  needs_new_values: Bool = false,
  was_outvoted: Bool = false,
) -> Source {
  Source { rules, trust: Trust.new(rules.recovery, needs_new_values, was_outvoted), heard: now }
}

pub fn Source.reading(self) -> Reading? { @latest?.reading }

// Trust that was earned under other rules has to be earned again.
pub fn Source.set_rules(edit self, rules: Rules) {
  claim @rules == rules and @keeps_record(old self)
  claim if rules.makes_same_readings(old @rules) and @exposed_replay(old self) is none {
    identical(@latest, old @latest)
  }

  claim if rules == old @rules { @trust == old @trust } else { @trust.owed == rules.recovery }

  if rules == @rules { return }
  is_newly_strict = rules.never_repeats and not @rules.never_repeats
  makes_other_readings = not rules.makes_same_readings(@rules)
  @rules = rules
  @trust.record(:bad(:unproven), rules.recovery)
  if makes_other_readings and edit @latest is some(latest) { latest.review(rules, edit @history) }

  // Values that passed for chance, or were out of range, under the old rules may now be a replay.
  may_be_exposed = is_newly_strict or (rules.never_repeats and makes_other_readings)
  if may_be_exposed and @history.gone_back_to() is some(first_seen) {
    @trust.require_new_values()
    if edit @latest is some(latest) { latest.backdate(first_seen) }
  }
}

// Another counter or clock can't be compared with the last one, and has vouched for nothing yet.
pub fn Source.forget_checks(edit self) {
  claim @keeps_record((old self).without_checks()) and @rules == old @rules and @owes_all()

  @trust.record(:bad(:unproven), @rules.recovery)
  if edit @latest is some(latest) {
    latest.sighting.sample.counter = none
    latest.sighting.sample.stamp = none
  }
}

pub fn Source.note_reboot(edit self) {
  claim @trust.owed == @rules.recovery

  @trust.record(:bad(:rebooted), @rules.recovery)
  if edit @latest is some(latest) and edit latest.reading is some(reading) {
    reading.is_dated = false
  }
}

pub fn Source.note_unread(edit self) { @was_unwatched = true }

pub fn Source.note_absence(edit self) {
  @note_unread()
  @history.note_absence()
}

pub fn Source.patience(self) -> Duration { @rhythm.patience(@rules.max_silence) }

// Values that can't be dated may be from before `since`, unless they follow another new reading.
pub fn Source.has_moved(self, since: Instant) -> Bool {
  (@latest is some(latest) and latest.reading?.is_dated == true and latest.changed > since)
    or @new_readings_since(since) >= 2
}

// Counts no further than `readings_to_keep_moving`. A first sample isn't counted.
pub fn Source.new_readings_since(self, since: Instant) -> Int {
  @new_readings.count(changed => changed > since)
}

// Says whether a counter can't help the source back, since it has no fresh values to vouch for.
// That's so after a freeze or a loop, which its trust remembers, and while its values came stale.
pub fn Source.needs_new_values(self) -> Bool {
  @trust.needs_new_values or (@latest is some(latest) and latest.came_stale(@rules))
}

fn Source.is_overdue(self, now: Instant) -> Bool { now - @heard > @patience() }

pub fn Source.is_live(self, now: Instant) -> Bool {
  // Whatever has been learned, a source that has gone quiet or stopped changing isn't live.
  claim if result {
    @trust.is_trusted()
      and now - @heard <= @rules.max_silence
      and @reading() is some(reading)
      and now - reading.measured <= @rules.calm + @rules.max_silence + @rules.clock_slack
  }

  @trust.is_trusted() and not @is_overdue(now)
}

// Says whether its reading has a say in an outvoted source's return. One that's overdue has none,
// or sources that never come back would keep the other out for good.
pub fn Source.is_peer(self, now: Instant) -> Bool {
  @trust.is_in_good_standing() and not @is_overdue(now)
}

// Lets time pass, and distrusts the source if its update is overdue.
pub fn Source.tick(edit self, now: Instant) {
  claim @trust.is_trusted() == (old self).is_live(now)
  claim identical(self, Source { ..old self, trust: @trust })
  claim @trust == old @trust or (@trust.owed == @rules.recovery and @trust.fault is not :frozen(_))

  if not @is_overdue(now) { return }
  span = now - @heard
  fault: Fault = if @rewrites == 0 { :silent(span) } else { :rewritten(span, @rewrites) }
  @trust.record(:bad(fault), @rules.recovery)
}

// Returns what its reading would be after a look at `sample`.
pub fn Source.value_after(self, sample: Sample, now: Now) -> Value? {
  if @is_new(Sighting { sample, at: now }) {
    @rules.correct(sample.value)
  } else {
    @reading()?.value
  }
}

fn Source.is_new(self, sighting: Sighting) -> Bool {
  claim result == @finds_new(sighting.sample)

  latest = @latest else return @rules.admits(sighting.sample.value)
  last = latest.sighting.sample
  is_unchanged = sighting.sample.fingerprint == last.fingerprint and @rules.admits(last.value)
  not is_unchanged and latest.followed_by(sighting).has_new_values(@rules)
}

// Takes in what the file holds now. Finding the same sample again only lets time pass.
pub fn Source.look(edit self, sample: Sample, now: Now, dissent: Dissent = :unopposed) {
  claim @follows_look(old self, sample, now)
  claim @has_heeded(dissent, old self, sample, now)
  claim @reading()?.value == (old self).value_after(sample, now)

  @tick(now.instant)
  sighting = Sighting { sample, at: now }
  if @latest is some(before) { @compare(sighting, before, dissent) } else { @begin(sighting) }

  @was_unwatched = false
}

fn Source.compare(edit self, sighting: Sighting, before: Latest, dissent: Dissent) {
  proved require identical(@latest, some(before))
  proved require if @is_overdue(sighting.at.instant) { @owes_all() }

  (sample, last) = (sighting.sample, before.sighting.sample)

  // Coming back from out of range to the values that it had is no change.
  is_back = @rules.admits(sample.value) and not @rules.admits(last.value)
  previous: u64? = if is_back { @history.latest_values() } else { last.fingerprint }
  has_other_values = previous != sample.fingerprint
  if @is_new(sighting) {
    @take_new_values(sighting, before, dissent)
  } else if has_other_values or evidence.is_update(sample, last) {
    has_wavered = has_other_values and @rules.admits(sample.value)
    @take_without_new_values(sighting, before, has_wavered, dissent)
  } else if sample.as_remembered() != last {
    @latest = before.followed_by(sighting).as_remembered()
    @rewrites += 1
  }
}

// The first sample proves nothing, since a dead instrument leaves a file behind too.
fn Source.begin(edit self, sighting: Sighting) {
  Sample { value, fingerprint, .. } = sighting.sample
  measured = sighting.measured()
  var latest = Latest { sighting, appeared: measured, reading: none, changed: sighting.at.instant }
  if @rules.admits(value) {
    _ = @history.add_change(fingerprint, measured, sighting.at.instant)
    latest.reading = Reading { value, fingerprint, measured, is_dated: false }.corrected_by(@rules)
  }

  fault = @rules.range_fault(@rules.correct(value)) else sighting.fault(none, @rules.clock_slack)
  @accept(latest, verdict_on(fault, if_sound: :inconclusive))
}

fn Source.add_to_history(edit self, sighting: Sighting) -> Assessment {
  Sighting { sample, at } = sighting
  @history.add_change(sample.fingerprint, sighting.measured(), at.instant, @rules.never_repeats)
}

fn Source.take_new_values(edit self, sighting: Sighting, before: Latest, dissent: Dissent) {
  proved require identical(@latest, some(before)), @finds_new(sighting.sample)
  proved require if @is_overdue(sighting.at.instant) { @owes_all() }

  claim @follows_look(old self, sighting.sample, sighting.at)
  claim @has_heeded(dissent, old self, sighting.sample, sighting.at)

  now = sighting.at.instant
  @new_readings.push(now)
  if @new_readings.size > readings_to_keep_moving { _ = @new_readings.remove(0) }

  change = @add_to_history(sighting)
  fault = change.fault(now) else sighting.fault(before.sighting, @rules.clock_slack)

  // What may be the start of a loop doesn't cost a source its trust. But a source that's already in
  // doubt earns nothing by it, and the values are dated from the first time that it gave them.
  is_in_doubt = fault is not none or not @trust.is_trusted()
  is_replay = is_in_doubt and change.likelihood is not :ordinary
  reading = Reading {
    value: sighting.sample.value,
    fingerprint: sighting.sample.fingerprint,
    measured: if is_replay { change.first_seen } else { sighting.measured() },
    // Values that come with a fault, in an unusual repeat or after a silence may be ones that the
    // program had kept. And if the file went unread, this may not be the first write that had them.
    is_dated: fault is none
      and change.likelihood is :ordinary
      and not @is_overdue(now)
      and not @was_unwatched,
  }.corrected_by(@rules)

  verdict =
    @weigh(verdict_on(fault, if_sound: if is_replay { :inconclusive } else { :moved }), dissent)
  @accept(Latest { sighting, appeared: reading.measured, reading, changed: now }, verdict)
}

// Takes in an update that leaves the reading's value as it is: the same, wavering or out of range.
fn Source.take_without_new_values(
  edit self,
  sighting: Sighting,
  before: Latest,
  has_wavered: Bool,
  dissent: Dissent,
) {
  proved require identical(@latest, some(before)), not @finds_new(sighting.sample)
  proved require @is_updated_by(sighting.sample), has_wavered == @finds_change(sighting.sample)
  proved require if @is_overdue(sighting.at.instant) { @owes_all() }

  claim @follows_look(old self, sighting.sample, sighting.at)
  claim @has_heeded(dissent, old self, sighting.sample, sighting.at)

  now = sighting.at.instant
  steady_for = now - before.changed
  is_past_calm = steady_for > @rules.calm
  if is_past_calm { @trust.require_new_values() }

  // Loops are judged on exact values, so wavering goes into the history too.
  change: Assessment? = if has_wavered { @add_to_history(sighting) } else { none }
  if not has_wavered { @history.add_steady() }
  looping = change?.fault(now)
  var latest = before.followed_by(sighting)
  if looping is not none and before.reading is some(reading) {
    latest.backdate(@history.first_seen(reading.fingerprint) else reading.measured)
  }

  fault = foremost_fault(
    out_of_range: @rules.range_fault(@rules.correct(sighting.sample.value)),
    looping: looping,
    frozen: if is_past_calm { :frozen(steady_for) } else { none },
    unsound: sighting.fault(before.sighting, @rules.clock_slack),
  )

  is_counted = sighting.sample.counter is not none
    and before.sighting.sample.counter is not none
    and not before.came_stale(@rules)
    and (change?.likelihood else :ordinary) is :ordinary
  verdict =
    @weigh(verdict_on(fault, if_sound: if is_counted { :counted } else { :inconclusive }), dissent)
  @accept(latest, verdict)

  // The claims are too large to prove in one search, so these take the hardest parts first.
  prove if dissent is :unopposed { @has_had_its_due(old self, sighting.sample, sighting.at) }
  prove if @fault_since(old self) == :outvoted { dissent is :contradicted }
  prove @has_caught_return(old self, sighting)
}

// Returns the fault to name, of all that an update with no new values has. `unsound` is what's
// wrong with its counter or its dates.
fn foremost_fault(
  out_of_range: Fault?,
  looping: Fault?,
  frozen: Fault?,
  unsound: Fault?,
) -> Fault? {
  stuck: Fault? = if unsound is some(:counter_stuck(_)) { unsound } else { none }
  out_of_range else looping else stuck else frozen else unsound
}

// Adds what related instruments say to the source's own evidence.
fn Source.weigh(edit self, verdict: Verdict, dissent: Dissent) -> Verdict {
  @contradictions = if dissent is :contradicted { @contradictions + 1 } else { 0 }
  if verdict is :bad(_) or dissent is :unopposed { return verdict }
  if @contradictions >= updates_to_outvote { :bad(:outvoted) } else { :inconclusive }
}

fn verdict_on(fault: Fault?, if_sound: Verdict) -> Verdict {
  if fault is some(found) { :bad(found) } else { if_sound }
}

fn Source.accept(edit self, take latest: Latest, verdict: Verdict) {
  proved require latest.keeps_to_range(@rules), verdict is :bad(_) or latest.reading is not none
  proved require verdict is :bad(_) or latest.sighting.at.instant - latest.changed <= @rules.calm
  proved require if latest.came_stale(@rules) {
    verdict is :bad(_) or (verdict is :inconclusive and not @trust.is_trusted())
  }

  // The update that ends a silence is late, so it isn't one of the good ones.
  now = latest.sighting.at.instant
  is_late = @is_overdue(now)
  if @latest is not none { @rhythm.learn(now - @heard) }
  @latest = latest.as_remembered()
  @heard = now
  @rewrites = 0
  if verdict is :bad(_) or not is_late { @trust.record(verdict, @rules.recovery) }
}
