// One quantity, such as the wind, and the instruments that measure it. This file takes in a look at
// their files, and its parts compare them, vote on them and choose the one to show.
part quantity_choosing, quantity_comparing, quantity_steps, quantity_voting

import ./sample { Layout, Sample, Unreadable, Value, are_apart }
import ./source { Dissent, Reading, Rules, Source, readings_to_keep_moving }
import ./timeline { Instant, Now, shortest_absence }

pub data Instrument {
  name: Text,
  file: Text,
  layout: Layout,
  source: Source,
  trouble: Text? = none,  // why the file can't be read at present
  last_read: Instant = 0s,  // when it last could be
  disputed_since: Instant? = none,  // when it began to write values that no other agrees with
  agreed_on: u64? = none,  // the fingerprint of its reading, once another has agreed with that
}

pub data Quantity {
  name: Text,
  unit: Text? = none,
  tolerance: F64? = none,         // how far its instruments may differ, if they're compared at all
  instruments: List<Instrument>,  // in order of preference, so all but the first are spares
}

// What a look at an instrument's file found.
pub type Finding = found(Sample) | unreadable(Unreadable)

pub fn Instrument.is_news(self, finding: Finding) -> Bool {
  match finding {
    :found(sample) =>
      @trouble is not none or @source.latest?.sighting.sample != sample.as_remembered()
    :unreadable(problem) => @trouble != problem.reason
  }
}

pub fn Quantity.has_news(self, findings: [Finding]) -> Bool {
  any index, finding in findings { @instruments[index].is_news(finding) }
}

// Takes in a finding for each instrument. They're one moment, so agreement is only judged once all
// are in, and no new value is held against another's old one.
pub fn Quantity.take_in(edit self, findings: [Finding], now: Now) {
  proved require findings.size == @instruments.size
  claim @follows_looks(old self, findings, now)
  claim @has_noted_agreements(old self, findings, now.instant)

  agreed_before =
    @instruments.map(each => if each.was_agreed_with() { each.agreed_on } else { none })
  @look_at_each(findings, now)
  spec looked = self
  @note_agreements(agreed_before, now.instant)

  // Noting agreements changes nothing that the other claims read.
  prove every index, each in @instruments {
    each.follows_look((old @instruments)[index], findings[index], now)
  }

  prove @has_two_peers(old self, now.instant) == looked.has_two_peers(old self, now.instant)
  prove @has_two_peers(self, now.instant) == looked.has_two_peers(looked, now.instant)
  prove every index in 0..findings.size { @has_heeded_peers(index, old self, findings[index], now) }
  prove every index in 0..findings.size {
    @has_live_ally(index, now.instant) == looked.has_live_ally(index, now.instant)
  }
}

// Looks at each in turn. The outvoted ones go last, since after a stop their peers seem overdue
// until their own files have been looked at.
fn Quantity.look_at_each(edit self, findings: [Finding], now: Now) {
  proved require findings.size == @instruments.size
  claim @follows_looks(old self, findings, now)

  goes_last = @instruments.map(each => each.source.trust.is_outvoted())
  for index, finding in findings {
    invariant every at, each in @instruments {
      before = (old @instruments)[at]
      if at < index and not goes_last[at] {
        each.follows_look(before, findings[at], now)
      } else {
        identical(each, before)
      }
    }

    if not goes_last[index] { @look(index, finding, now) }
  }

  for index, finding in findings {
    invariant every at, each in @instruments {
      before = (old @instruments)[at]
      if at < index or not goes_last[at] {
        each.follows_look(before, findings[at], now)
      } else {
        identical(each, before)
      }
    }

    invariant every at in 0..index { @has_heeded_peers(at, old self, findings[at], now) }

    if goes_last[index] {
      spec earlier = self
      prove not earlier.instruments[index].counts_as_peer(now.instant)
      @look(index, finding, now)

      // It was no peer, so its look can only add one.
      prove if @has_two_peers(old self, now.instant) {
        earlier.has_two_peers(old self, now.instant)
      }

      prove if earlier.has_two_peers(old self, now.instant) {
        earlier.has_two_peers(earlier, now.instant)
      }

      prove if earlier.has_two_peers(earlier, now.instant) { @has_two_peers(self, now.instant) }
      prove @has_heeded_peers(index, old self, finding, now)
      prove every at in 0..index { @has_heeded_peers(at, old self, findings[at], now) }
    }
  }
}

pub fn Quantity.look(edit self, index: Size, finding: Finding, now: Now) {
  require index < @instruments.size

  claim identical(self, Quantity { ..old self, instruments: @instruments })
  claim @instruments.size == old @instruments.size
  claim every other, each in @instruments {
    if other != index { identical(each, (old @instruments)[other]) }
  }

  claim @instruments[index].follows_look(old @instruments[index], finding, now)

  // Instruments are compared by their readings.
  claim if finding is :found(_) {
    (@instruments[index].disputed_since is not none)
      == (@instruments[index].source.reading() is some(ours)
        and (old self).differs_from_all(index, ours.value, now.instant))
  }

  // One instrument's word never outvotes another's.
  claim if @instruments[index].source.fault_since(old @instruments[index].source) == :outvoted {
    finding is :found(_)
      and @instruments[index].source.reading() is some(ours)
      and (old self).differs_from_all(index, ours.value, now.instant)
      and (old self).has_two_voters(index, now.instant)
  }

  // An outvoted instrument earns nothing while its peers are against it, and as usual once they
  // aren't.
  claim if finding is :found(sample) {
    (before, after) = (old @instruments[index].source, @instruments[index])
    if before.trust.is_outvoted()
        and (old self).has_two_peers(old self, now.instant)
        and after.source.reading() is some(ours)
        and (old self).differs_from_peers(old self, index, ours.value, now.instant) {
      after.source.trust.owed >= before.trust.owed
    } else if after.disputed_since is none {
      after.source.has_had_its_due(before, sample, now)
    }
  }

  match finding {
    :found(sample) => {
      reading = @instruments[index].source.value_after(sample, now)
      is_disputed = reading is some(value) and @is_disputed(index, value, now.instant)
      dissent = @dissent(index, reading, is_disputed, now.instant)

      edit instrument = @instruments[index]
      if instrument.trouble is not none and now.instant - instrument.last_read >= shortest_absence {
        instrument.source.note_unread()
      }

      instrument.trouble = none
      instrument.last_read = now.instant
      instrument.disputed_since = if is_disputed {
        instrument.disputed_since else now.instant
      } else {
        none
      }

      instrument.source.look(sample, now, dissent)
    }
    // A file may be caught half written, so this is only a missed update.
    :unreadable(problem) => @instruments[index].trouble = problem.reason
  }
}
