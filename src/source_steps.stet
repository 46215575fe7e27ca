// What one step may do to a source. Each layer, up to the station, claims these of its sources.
part of source

pub spec fn Rules.allows(self, value: Value) -> Bool {
  (if @min is some(low) { low.is_at_most(value) })
    and if @max is some(high) { value.is_at_most(high) }
}

// Says whether `value` is what the instrument gave, corrected once, or as it is with no correction.
pub spec fn Rules.turns(self, given: Value, value: Value) -> Bool {
  if @correction is some(correction) { correction.apply(given) == value } else { given == value }
}

// Says whether a value that the instrument gave can be corrected, and is then in range.
pub spec fn Rules.allows_given(self, given: Value) -> Bool {
  correction = @correction else return @allows(given)
  correction.apply(given) is some(value) and @allows(value)
}

// A reading is corrected and in range, and there's only none while the last value can't be both.
spec fn Latest.keeps_to_range(self, rules: Rules) -> Bool {
  if @reading is some(reading) {
    rules.turns(reading.given(), reading.value) and rules.allows(reading.value)
  } else {
    not rules.allows_given(@sighting.sample.value)
  }
}

spec fn Source.only_wavers(self, sample: Sample) -> Bool {
  @reading() is some(reading)
    and @rules.try_correct(sample.value) is some(value)
    and @rules.is_within_noise(value, reading.value)
    and sample.has_details_of(reading.given(), reading.fingerprint)
}

// Values are new if they're in range, and neither stay at a reading nor waver around it.
pub spec fn Source.finds_new(self, sample: Sample) -> Bool {
  @rules.allows_given(sample.value)
    and if @reading() is some(reading) {
      reading.fingerprint != sample.fingerprint
        and not (@latest?.sighting.sample is some(last)
          and last.fingerprint == sample.fingerprint
          and @rules.allows_given(last.value))
        and not @only_wavers(sample)
    }
}

// Says whether values in range aren't exactly the last that were. Its `noise` has no say in this.
spec fn Source.finds_change(self, sample: Sample) -> Bool {
  last = @latest?.sighting.sample else return false
  @rules.allows_given(sample.value)
    and if @rules.allows_given(last.value) {
      last.fingerprint != sample.fingerprint
    } else {
      @history.latest_values() != sample.fingerprint
    }
}

// What holds of a source from its start, since every step keeps it. With `never_repeats`, it has
// earned nothing while it's on values that it has gone back to, and they look no younger for it.
pub spec fn Source.hides_no_replay(self) -> Bool {
  last = @latest?.sighting.sample else return @history.latest_values() is none
  (if @rules.allows_given(last.value) { @history.latest_values() == last.fingerprint })
    and if @rules.never_repeats and @history.gone_back_to() is some(first_seen) {
      @owes_all()
        and @trust.needs_new_values
        and if @reading() is some(reading) {
          reading.measured <= first_seen and not reading.is_dated
        }
    }
}

// Says whether a step that reads no file has kept what was known of `before`. It may cost trust, or
// add a `+` to the age, but it earns nothing and finds nothing frozen. It only redates a replay,
// and only a new noise, range or correction changes the reading.
pub spec fn Source.keeps_record(self, before: Source) -> Bool {
  @keeps_reading(before)
    and (if before.hides_no_replay() { @hides_no_replay() })
    and @heard == before.heard
    and @rhythm == before.rhythm
    and @new_readings == before.new_readings
    and (every values: u64 {
      if @rules.makes_same_readings(before.rules)
          or before.latest?.sighting.sample.fingerprint != values {
        @history.first_seen(values) == before.history.first_seen(values)
          or (not @rules.makes_same_readings(before.rules) and @history.first_seen(values) is none)
      }
    })
    and (if @rules.makes_same_readings(before.rules) { @history.keeps_loop_of(before.history) })
    and (@was_unwatched or not before.was_unwatched)
    and @trust.needs_new_values
      == (before.trust.needs_new_values or @exposed_replay(before) is not none)
    and @trust.is_outvoted() == before.trust.is_outvoted()
    and (@trust == before.trust or (@owes_all() and @trust.fault is not :frozen(_)))
}

// Returns when its values first appeared, if new rules with `never_repeats` find them a replay.
spec fn Source.exposed_replay(self, before: Source) -> Instant? {
  if not @rules.never_repeats { return none }
  if not @rules.makes_same_readings(before.rules) { return @history.gone_back_to() }
  if before.rules.never_repeats { none } else { before.history.gone_back_to() }
}

spec fn Source.keeps_reading(self, before: Source) -> Bool {
  saved = before.latest else return @latest is none
  earlier = if @rules.makes_same_readings(before.rules) {
    saved
  } else {
    saved.under_new_rules(@rules)
  }

  reading = earlier.reading else return identical(@latest, some(earlier))
  measured = min(reading.measured, @exposed_replay(before) else reading.measured)
  undated = Latest { ..earlier, reading: Reading { ..reading, measured, is_dated: false } }
  @latest is some(after) and (identical(after, earlier) or identical(after, undated))
}

// Returns it corrected afresh from what the instrument gave, or none if it's then out of range.
spec fn Reading.under(self, rules: Rules) -> Reading? {
  value = try rules.try_correct(@given())
  if not rules.allows(value) { return none }
  Reading { ..self, value, uncorrected: if rules.correction is none { none } else { @given() } }
}

// A reading that's out of range is dropped. The last value takes its place and its age, unless that
// is out of range too, or steady.
spec fn Latest.under_new_rules(self, rules: Rules) -> Latest {
  Sample { value, fingerprint, .. } = @sighting.sample
  kept = @reading?.under(rules)
  heir = Reading { value, fingerprint, measured: @appeared, is_dated: false }.under(rules)
    else return Latest { ..self, reading: kept }
  reading = @reading else return Latest { ..self, reading: heir, changed: max(@changed, @appeared) }
  is_steady = kept is some(corrected)
    and (fingerprint == reading.fingerprint
      or (@has_same_details and rules.is_within_noise(heir.value, corrected.value)))
  if is_steady { return Latest { ..self, reading: kept } }
  Latest { ..self, reading: Reading { ..heir, measured: reading.measured } }
}

// Returns the source without its last count, or the last date inside its file.
pub spec fn Source.without_checks(self) -> Source {
  latest = @latest else return self
  sample = Sample { ..latest.sighting.sample, counter: none, stamp: none }
  Source { ..self, latest: Latest { ..latest, sighting: Sighting { ..latest.sighting, sample } } }
}

pub spec fn Source.owes_all(self) -> Bool { @trust.owed == @rules.recovery }

// A source keeps its last fault as it recovers, so the same one again shows only in what it owes.
pub spec fn Source.fault_since(self, before: Source) -> Fault? {
  is_new = @trust.fault != before.trust.fault or @trust.owed > before.trust.owed
  if is_new { @trust.fault } else { none }
}

pub spec fn Source.knows_of_absence(self) -> Bool { @was_unwatched }

// Says whether this is what a look at `sample` may make of `before`.
pub spec fn Source.follows_look(self, before: Source, sample: Sample, now: Now) -> Bool {
  sighting = Sighting { sample, at: now }
  @rules == before.rules
    and @has_true_age(before, sighting)
    and @recalls_true_dates(before, sighting)
    and @has_earned_its_trust(before, sighting)
    and @remembers_freeze(before)
    and (if before.hides_no_replay() { @hides_no_replay() })
    and @remembers_vote(before)
    and @has_caught_loop(before, sighting)
    and @remembers_loop(before, sighting.sample)
    and @has_caught_return(before, sighting)
    and @has_had_its_calm(before, sighting)
    and @has_heeded_range_and_calm(before, sighting)
    and @has_heard_only_updates(before, sighting)
    and @has_counted_new_reading(before, sighting)
}

spec fn Source.has_true_age(self, before: Source, sighting: Sighting) -> Bool {
  after = @latest else return false
  fingerprint = sighting.sample.fingerprint
  if after.sighting.sample.fingerprint != fingerprint { return false }

  // Old, wavering and out-of-range values leave the reading and its calm period as they are,
  // whatever dates and counters come with them. Only a loop redates it.
  if not before.finds_new(sighting.sample) {
    earlier = before.latest else return after.reading is none
    return after.changed == earlier.changed
      and (identical(after.reading, earlier.reading)
        or (before.finds_change(sighting.sample) and @has_dated_loop(before)))
  }

  // New values are just as old as the dates on and in their file say. Only a distrusted source's
  // may be older, and then they're dated from when it first gave them.
  reading = after.reading else return false
  is_replay = not @trust.is_trusted()
    and not reading.is_dated
    and before.history.first_seen(fingerprint) == reading.measured
  identical(reading.given(), sighting.sample.value)
    and reading.fingerprint == fingerprint
    and after.changed == sighting.at.instant
    and reading.measured <= sighting.measured()
    and (reading.measured == sighting.measured() or is_replay)
    and (if before.latest is none or before.was_unwatched { not reading.is_dated })
}

spec fn Source.has_dated_loop(self, before: Source) -> Bool {
  reading = before.reading() else return false
  measured = min(reading.measured, @history.first_seen(reading.fingerprint) else reading.measured)
  @owes_all()
    and @trust.fault is :looping(_, _)
    and identical(@reading(), some(Reading { ..reading, measured, is_dated: false }))
}

// The date that a replay would get is one that those values really came with.
spec fn Source.recalls_true_dates(self, before: Source, sighting: Sighting) -> Bool {
  every fingerprint: u64 {
    if @history.first_seen(fingerprint) is some(first) {
      before.history.first_seen(fingerprint) == first
        or (fingerprint == sighting.sample.fingerprint and first == sighting.measured())
    }
  }
}

// A source that loses trust owes the full number, and pays it off one sound update at a time.
spec fn Source.has_earned_its_trust(self, before: Source, sighting: Sighting) -> Bool {
  if @owes_all() { return true }
  if @trust.fault != before.trust.fault { return false }
  earlier = before.latest else return @trust.owed == before.trust.owed
  sample = sighting.sample
  has_new_count = sample.counter is some(count)
    and earlier.sighting.sample.counter is some(last)
    and count != last

  // Any fault starts the count again.
  if before.is_overdue(sighting.at.instant) { return false }
  is_sound = sighting.is_sound(earlier.sighting, @rules.clock_slack)
  if before.is_updated_by(sample) and not is_sound { return false }

  // New dates or wavering alone earn nothing, and nor does a counter after a freeze or a loop.
  may_earn = before.finds_new(sample) or (has_new_count and not before.trust.needs_new_values)
  @trust.owed == before.trust.owed or (may_earn and @trust.owed == before.trust.owed - 1)
}

// After a freeze or a loop, a source needs new values until it's trusted again.
spec fn Source.remembers_freeze(self, before: Source) -> Bool {
  is_caught = @fault_since(before) is some(:frozen(_) | :looping(_, _))
  if is_caught or before.trust.needs_new_values { @trust.needs_new_values or @trust.is_trusted() }
}

// A source is outvoted from that fault until it's trusted again, and at no other time.
spec fn Source.remembers_vote(self, before: Source) -> Bool {
  has_lost_vote = before.trust.is_outvoted() or @fault_since(before) == :outvoted
  @trust.is_outvoted() == (has_lost_vote and not @trust.is_trusted())
}

// Whatever its `noise`, each exact change is remembered, and one that makes a loop is named so.
spec fn Source.has_caught_loop(self, before: Source, sighting: Sighting) -> Bool {
  if not before.finds_change(sighting.sample) { return true }
  var history = copy before.history
  change = history.add_change(
    sighting.sample.fingerprint,
    sighting.measured(),
    sighting.at.instant,
    before.rules.never_repeats,
  )
  identical(@history, history)
    and if change.likelihood is :looping(_) { @owes_all() and @trust.fault is :looping(_, _) }
}

// No steady update, touch or value out of range makes it lose its place in a caught loop.
spec fn Source.remembers_loop(self, before: Source, sample: Sample) -> Bool {
  if not before.finds_change(sample) and not before.finds_new(sample) {
    @history.keeps_loop_of(before.history)
  }
}

// With `never_repeats`, a change to any values that are remembered is a loop.
spec fn Source.has_caught_return(self, before: Source, sighting: Sighting) -> Bool {
  first = before.history.first_seen(sighting.sample.fingerprint) else return true
  if @rules.never_repeats and before.finds_change(sighting.sample) {
    @owes_all()
      and @trust.needs_new_values
      and @reading() is some(reading)
      and reading.measured <= first
      and not reading.is_dated
      and @trust.fault is :looping(_, age)
      and if before.finds_new(sighting.sample) { age == sighting.at.instant - reading.measured }
  }
}

spec fn Source.has_had_its_calm(self, before: Source, sighting: Sighting) -> Bool {
  if @fault_since(before) is some(:frozen(_)) {
    before.latest is some(earlier)
      and not before.finds_new(sighting.sample)
      and sighting.at.instant - earlier.changed > @rules.calm
  }
}

// An update that's out of range is named so, whatever else is wrong with it. And one that has no
// new values after the calm period leaves the source needing them, however it wavers.
spec fn Source.has_heeded_range_and_calm(self, before: Source, sighting: Sighting) -> Bool {
  sample = sighting.sample
  if not before.is_updated_by(sample) { return true }
  is_past_calm =
    before.latest is some(earlier) and sighting.at.instant - earlier.changed > @rules.calm
  (if is_past_calm and not before.finds_new(sample) { @owes_all() and @trust.needs_new_values })
    and if not @rules.allows_given(sample.value) {
      @owes_all() and @trust.fault is :out_of_range(value, _) and @rules.turns(sample.value, value)
    }
}

// A date can't make up for a stuck counter, nor a modification time for a stuck clock.
spec fn Source.is_updated_by(self, sample: Sample) -> Bool {
  earlier = @latest?.sighting.sample else return true
  has_other_values = if @rules.allows_given(sample.value) {
    @finds_change(sample) or @finds_new(sample)
  } else {
    sample.fingerprint != earlier.fingerprint
  }

  has_other_values or match (sample.counter, sample.stamp) {
    (some(count), _) => earlier.counter != count
    (none, some(stamp)) => earlier.stamp != stamp
    (none, none) => earlier.modified != sample.modified
  }
}

spec fn Source.has_heard_only_updates(self, before: Source, sighting: Sighting) -> Bool {
  @heard == if before.is_updated_by(sighting.sample) { sighting.at.instant } else { before.heard }
}

// Each new reading is counted toward moving, and nothing else is.
spec fn Source.has_counted_new_reading(self, before: Source, sighting: Sighting) -> Bool {
  if before.latest is not none and before.finds_new(sighting.sample) {
    @new_readings.last_items(3) == (before.new_readings + [sighting.at.instant]).last_items(3)
  } else {
    @new_readings == before.new_readings
  }
}

// A source earns nothing while related instruments are against it, and is only outvoted by them.
spec fn Source.has_heeded(
  self,
  dissent: Dissent,
  before: Source,
  sample: Sample,
  now: Now,
) -> Bool {
  if @fault_since(before) == :outvoted and dissent is not :contradicted { return false }
  if dissent is :unopposed {
    @has_had_its_due(before, sample, now)
  } else {
    @trust.owed >= before.trust.owed
  }
}

// A sound update that comes on time pays one off if its values are new, and costs nothing if
// they're steady within the calm period. Without this, a watcher that trusted nothing would meet
// the rest.
pub spec fn Source.has_had_its_due(self, before: Source, sample: Sample, now: Now) -> Bool {
  earlier = before.latest else return true
  is_good = Sighting { sample, at: now }.is_sound(earlier.sighting, @rules.clock_slack)
    and @rules.allows_given(sample.value)
    and not before.is_overdue(now.instant)
    and if sample.stamp is some(stamp) { stamp >= (earlier.sighting.sample.stamp else stamp) }
  if not is_good { return true }

  // Values that it has given before may be a loop.
  is_unseen = not before.history.remembers(sample.fingerprint)
  if before.finds_new(sample) {
    if is_unseen { @trust.owed == max(before.trust.owed - 1, 0) }
  } else if is_unseen or not before.finds_change(sample) {
    if now.instant - earlier.changed <= @rules.calm { @trust.owed <= before.trust.owed }
  }
}
