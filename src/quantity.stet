// Picks the best reading of one quantity, such as the wind, from the instruments that measure it.
part quantity_steps

import ./sample { Layout, Sample, Unreadable, Value, are_apart }
import ./source { Dissent, Reading, Rules, Source, changes_to_keep_moving }
import ./timeline { Instant, Now, shortest_absence }

pub data Instrument {
  name: Text,
  file: Text,
  layout: Layout,
  source: Source,
  trouble: Text? = none,  // why the file can't be read at present
  last_read: Instant = 0s,  // when it last could be
  disputed_since: Instant? = none,  // when it began to write values that no other agrees with
  agreed_on: u64? = none,  // the fingerprint of its reading, once another has agreed with that
}

pub fn Instrument.new(
  name: Str,
  file: Str,
  layout: Layout,
  rules: Rules,
  now: Instant,
) -> Instrument {
  Instrument { name, file, layout, source: Source.new(rules, now) }
}

// Says whether, since it last changed, it has been seen live and agreeing with another that was.
pub fn Instrument.was_agreed_with(self) -> Bool {
  @source.reading() is some(reading) and @agreed_on == reading.fingerprint
}

pub data Quantity {
  name: Text,
  unit: Text? = none,
  tolerance: F64? = none,         // how far its instruments may differ, if they're compared at all
  instruments: List<Instrument>,  // in order of preference, so all but the first are spares
}

// What a look at an instrument's file found.
pub type Finding = found(Sample) | unreadable(Unreadable)

pub fn Instrument.is_news(self, finding: Finding) -> Bool {
  match finding {
    :found(sample) =>
      @trouble is not none or @source.latest?.sighting.sample != sample.as_remembered()
    :unreadable(problem) => @trouble != problem.reason
  }
}

pub fn Quantity.look(edit self, index: Size, finding: Finding, now: Now) {
  require index < @instruments.size

  claim identical(self, Quantity { ..old self, instruments: @instruments })
  claim @instruments.size == old @instruments.size
  claim every other, each in @instruments {
    if other != index { identical(each, (old @instruments)[other]) }
  }

  claim @instruments[index].follows_look(old @instruments[index], finding, now)

  // Instruments are compared by their readings.
  claim if finding is :found(_) {
    (@instruments[index].disputed_since is not none)
      == (@instruments[index].source.reading() is some(ours)
        and (old self).agrees_with_none(index, ours.value, now.instant))
  }

  // One instrument's word never outvotes another's.
  claim if @instruments[index].source.fault_since(old @instruments[index].source) == :outvoted {
    finding is :found(_)
      and @instruments[index].source.reading() is some(ours)
      and (old self).agrees_with_none(index, ours.value, now.instant)
      and (old self).has_two_voters(index, now.instant)
  }

  // An outvoted instrument earns nothing while its peers are against it, and as usual once they
  // aren't.
  claim if finding is :found(sample) {
    (before, after) = (old @instruments[index].source, @instruments[index])
    if before.trust.is_outvoted()
        and (old self).has_two_peers(old self, now.instant)
        and after.source.reading() is some(ours)
        and (old self).differs_from_peers(index, ours.value, now.instant) {
      after.source.trust.owed >= before.trust.owed
    } else if after.disputed_since is none {
      after.source.has_had_its_due(before, sample, now)
    }
  }

  match finding {
    :found(sample) => {
      reading = @instruments[index].source.value_after(sample, now)
      is_disputed = reading is some(value) and @is_disputed(index, value, now.instant)
      dissent: Dissent = if is_disputed and @has_majority_against(index, now.instant) {
        :contradicted
      } else if reading is some(value) and @is_held_back(index, value, now.instant) {
        :held_back
      } else {
        :unopposed
      }

      edit instrument = @instruments[index]
      if instrument.trouble is not none and now.instant - instrument.last_read >= shortest_absence {
        instrument.source.note_unread()
      }

      instrument.trouble = none
      instrument.last_read = now.instant
      instrument.disputed_since = if is_disputed {
        instrument.disputed_since else now.instant
      } else {
        none
      }

      instrument.source.look(sample, now, dissent)
    }
    // A file may be caught half written, so this is only a missed update.
    :unreadable(problem) => @instruments[index].trouble = problem.reason
  }
}

// Takes in a finding for each instrument. They're one moment, so agreement is only judged once all
// are in, and no new value is held against another's old one.
pub fn Quantity.take_in(edit self, findings: [Finding], now: Now) {
  proved require findings.size == @instruments.size
  claim @follows_looks(old self, findings, now)
  claim @has_noted_agreements(old self, findings, now.instant)

  agreed_before =
    @instruments.map(each => if each.was_agreed_with() { each.agreed_on } else { none })
  @look_at_each(findings, now)
  spec looked = self
  @note_agreements(agreed_before, now.instant)

  // Noting agreements changes nothing that the other claims read.
  prove every index, each in @instruments {
    each.follows_look((old @instruments)[index], findings[index], now)
  }

  prove @has_two_peers(old self, now.instant) == looked.has_two_peers(old self, now.instant)
  prove @has_two_peers(self, now.instant) == looked.has_two_peers(looked, now.instant)
  prove every index in 0..findings.size { @has_heeded_peers(index, old self, findings[index], now) }
  prove every index in 0..findings.size {
    @has_live_ally(index, now.instant) == looked.has_live_ally(index, now.instant)
  }
}

// `earlier` has the fingerprint of each reading that had been agreed with before this look.
fn Quantity.note_agreements(edit self, earlier: [u64?], now: Instant) {
  proved require earlier.size == @instruments.size
  claim identical(self, Quantity { ..old self, instruments: @instruments })
  claim @instruments.size == old @instruments.size
  claim every index, each in @instruments {
    identical(each, Instrument { ..(old @instruments)[index], agreed_on: each.agreed_on })
      and each.was_agreed_with()
        == ((old self).has_live_ally(index, now)
          or (each.source.reading() is some(reading) and earlier[index] == reading.fingerprint))
  }

  is_agreed = List.filled_by(earlier.size, index => @is_agreed_with(index, now))
  for index, edit each in @instruments {
    present = each.source.reading()?.fingerprint
    each.agreed_on = if is_agreed[index] or earlier[index] == present { present } else { none }
  }
}

// Looks at each in turn. The outvoted ones go last, since after a stop their peers seem overdue
// until their own files have been looked at.
fn Quantity.look_at_each(edit self, findings: [Finding], now: Now) {
  proved require findings.size == @instruments.size
  claim @follows_looks(old self, findings, now)

  goes_last = @instruments.map(each => each.source.trust.is_outvoted())
  for index, finding in findings {
    invariant every at, each in @instruments {
      before = (old @instruments)[at]
      if at < index and not goes_last[at] {
        each.follows_look(before, findings[at], now)
      } else {
        identical(each, before)
      }
    }

    if not goes_last[index] { @look(index, finding, now) }
  }

  for index, finding in findings {
    invariant every at, each in @instruments {
      before = (old @instruments)[at]
      if at < index or not goes_last[at] {
        each.follows_look(before, findings[at], now)
      } else {
        identical(each, before)
      }
    }

    invariant every at in 0..index { @has_heeded_peers(at, old self, findings[at], now) }

    if goes_last[index] {
      spec earlier = self
      prove not earlier.instruments[index].counts_as_peer(now.instant)
      @look(index, finding, now)

      // It was no peer, so its look can only add one.
      prove if @has_two_peers(old self, now.instant) {
        earlier.has_two_peers(old self, now.instant)
      }

      prove if earlier.has_two_peers(old self, now.instant) {
        earlier.has_two_peers(earlier, now.instant)
      }

      prove if earlier.has_two_peers(earlier, now.instant) { @has_two_peers(self, now.instant) }
      prove @has_heeded_peers(index, old self, finding, now)
      prove every at in 0..index { @has_heeded_peers(at, old self, findings[at], now) }
    }
  }
}

pub fn Quantity.has_news(self, findings: [Finding]) -> Bool {
  any index, finding in findings { @instruments[index].is_news(finding) }
}

// What another live instrument of the same quantity reads.
pub data Witness { name: Text, reading: Reading }

fn Quantity.witnesses(self, index: Size, now: Instant) -> List<Witness> {
  claim every witness in result {
    any other, each in @instruments {
      other != index
        and each.source.is_live(now)
        and identical(each.source.reading(), some(witness.reading))
    }
  }

  claim every other, each in @instruments {
    if other != index and each.source.is_live(now) {
      any witness in result { identical(each.source.reading(), some(witness.reading)) }
    }
  }

  var witnesses = List<Witness>()
  for other, instrument in @instruments {
    if other == index or not instrument.source.is_live(now) { continue }
    reading = instrument.source.reading() else panic("a live source has a reading")
    witnesses.push(Witness { name: instrument.name, reading })
  }

  witnesses
}

fn Quantity.differ(self, first: Value, second: Value) -> Bool {
  @tolerance is some(tolerance)
    and first.float() is some(a)
    and second.float() is some(b)
    and are_apart(a, b, tolerance)
}

// Readings that can't be compared don't differ, but nor do they agree.
fn Quantity.agree(self, first: Value, second: Value) -> Bool {
  @tolerance is not none
    and first.float() is not none
    and second.float() is not none
    and not @differ(first, second)
}

fn Quantity.is_agreed_with(self, index: Size, now: Instant) -> Bool {
  claim result == @has_live_ally(index, now)

  source = @instruments[index].source
  source.is_live(now)
    and source.reading() is some(ours)
    and @witnesses(index, now).any(witness => @agree(witness.reading.value, ours.value))
}

// Returns the other live instruments that disagree with a value from the one at `index`.
pub fn Quantity.dissenters(self, index: Size, value: Value, now: Instant) -> List<Witness> {
  @witnesses(index, now).filter(witness => @differ(witness.reading.value, value))
}

// A value is in dispute if there are other live instruments, and none of them agrees with it.
fn Quantity.is_disputed(self, index: Size, value: Value, now: Instant) -> Bool {
  claim result == @agrees_with_none(index, value, now)

  0 < @dissenters(index, value, now).size == @witnesses(index, now).size
}

// Only instruments that have been seen to move since the dispute began get a vote. Otherwise two
// that had iced up together would outvote the one that still turns.
fn Instrument.vote(self, since: Instant, now: Instant) -> Value? {
  if @source.is_live(now) and @source.has_moved(since) { @source.reading()?.value } else { none }
}

fn Quantity.has_majority_against(self, index: Size, now: Instant) -> Bool {
  claim result == @has_two_voters(index, now)

  since = @instruments[index].disputed_since else return false
  var votes = @instruments.map(each => each.vote(since, now))
  votes[index] = none

  prove if @has_two_voters(index, now) { @has_two_agreeing(votes) }
  @has_two_agreeing(votes)
}

fn Quantity.has_two_agreeing(self, values: [Value?]) -> Bool {
  any first, one in values {
    one is some(a)
      and any second, other in values { first != second and other is some(b) and not @differ(a, b) }
  }
}

// Says whether an instrument has been outvoted, and two of its peers agree with each other, and
// none with its value. An outvoted instrument is no peer, so it isn't its own.
fn Quantity.is_held_back(self, index: Size, value: Value, now: Instant) -> Bool {
  claim result
    == (@instruments[index].source.trust.is_outvoted()
      and @has_two_peers(self, now)
      and @differs_from_peers(index, value, now))

  if not @instruments[index].source.trust.is_outvoted() { return false }
  peers = @instruments.map(each => each.value_as_peer(now))
  prove every at, each in @instruments {
    identical(peers[at], if each.counts_as_peer(now) { each.source.reading()?.value } else { none })
  }

  prove @has_two_agreeing(peers) == @has_two_peers(self, now)
  peers.all(peer => if peer is some(theirs) { @differ(theirs, value) } else { true })
    and @has_two_agreeing(peers)
}

fn Instrument.value_as_peer(self, now: Instant) -> Value? {
  if @source.is_peer(now) { @source.reading()?.value } else { none }
}

// Says whether an instrument has stood still for several beats, and agrees with no other, while
// another has moved. Its calm period keeps it trusted, but their readings are the better ones.
pub fn Quantity.is_left_behind(self, index: Size, now: Instant) -> Bool {
  claim result == @gives_way(index, now)
  claim if result {
    any other in @instruments {
      other.source.is_live(now) and other.changed() > @instruments[index].changed()
    }
  }

  instrument = @instruments[index]
  latest = instrument.source.latest else return false
  reading = latest.reading else return false

  // If its reading was once agreed with, one move shows that the other has left it. If not, it may
  // have measured a real change, so the other has to keep moving.
  needed = if instrument.was_agreed_with() { 1 } else { changes_to_keep_moving }
  now - latest.changed > instrument.source.patience()
    and @is_disputed(index, reading.value, now)
    and @instruments.any(other => {
      other.source.is_live(now)
        and other.source.latest is some(theirs)
        and theirs.changed > latest.changed
        and other.source.changes_since(latest.changed) >= needed
    })
}

// Returns the index of the instrument to show. If none is live, it has the youngest reading.
pub fn Quantity.best(self, now: Instant) -> Size? {
  claim (result is none) == @instruments.all(each => each.source.reading() is none)
  claim if result is some(index) {
    index < @instruments.size and @instruments[index].source.reading() is not none
  }

  // A live source is never passed over for one that isn't.
  claim if result is some(index) and @instruments.any(each => each.source.is_live(now)) {
    @instruments[index].source.is_live(now)
  }

  claim if result is some(index) { @is_first_choice(index, now) }

  @best_live(now) else @youngest()
}

fn Quantity.best_live(self, now: Instant) -> Size? {
  claim if result is some(index) { index < @instruments.size and @is_first_choice(index, now) }

  for index, instrument in @instruments {
    if instrument.source.is_live(now) and not @is_left_behind(index, now) { return index }
  }

  // The live instrument that changed last is never left behind, so here none is live.
  spec newest = @instruments.filter(each => each.source.is_live(now)).max_by(each => each.changed())
  prove newest is none
  none
}

fn Quantity.youngest(self) -> Size? {
  var youngest: Size? = none, measured = 0s
  for index, instrument in @instruments {
    reading = instrument.source.reading() else continue
    if youngest is none or reading.measured > measured {
      youngest = index
      measured = reading.measured
    }
  }

  youngest
}
