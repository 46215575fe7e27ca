// What a look may do to a quantity, and the terms for its claims on votes, peers and giving way.
part of quantity

pub spec fn Quantity.follows_looks(self, before: Quantity, findings: [Finding], now: Now) -> Bool {
  identical(self, Quantity { ..before, instruments: @instruments })
    and @instruments.size == before.instruments.size == findings.size
    and every index, each in @instruments {
      each.follows_look(before.instruments[index], findings[index], now)
        and @has_heeded_peers(index, before, findings[index], now)
    }
}

// Says whether this is what a finding may make of `before`.
pub spec fn Instrument.follows_look(self, before: Instrument, finding: Finding, now: Now) -> Bool {
  @name == before.name and @file == before.file and @layout == before.layout and match finding {
    :found(sample) => @source.follows_look(before.source, sample, now)
      and (if @disputed_since is none and not before.source.trust.is_outvoted() {
        @source.has_had_its_due(before.source, sample, now)
      })
      and @last_read == now.instant
      and @doubts_unseen_values(before, sample, now.instant)
    :unreadable(problem) =>
      identical(self, Instrument { ..before, trouble: problem.reason, agreed_on: @agreed_on })
  }
}

// Values that may have come while the file couldn't be read get a `+`.
spec fn Instrument.doubts_unseen_values(
  self,
  before: Instrument,
  sample: Sample,
  now: Instant,
) -> Bool {
  is_new = before.source.finds_new(sample)
  if is_new and before.trouble is not none and now - before.last_read >= 5s {
    @source.reading()?.is_dated == false
  }
}

// If a look ends with an outvoted instrument's peers against it, then it has earned nothing. If no
// two of them agree, or one agrees with it, it has earned as any other does. A peer that only got
// back from being outvoted in this same look may count or not.
spec fn Quantity.has_heeded_peers(
  self,
  subject: Size,
  before: Quantity,
  finding: Finding,
  now: Now,
) -> Bool {
  :found(sample) = finding else return true
  (earlier, after) = (before.instruments[subject].source, @instruments[subject])
  if not earlier.trust.is_outvoted() { return true }
  ours = after.source.reading() else return true
  is_opposed = @has_two_peers(before, now.instant)
    and @differs_from_peers(self, subject, ours.value, now.instant)
  is_free = not @has_two_peers(self, now.instant)
    or not @differs_from_peers(before, subject, ours.value, now.instant)

  (if is_opposed { after.source.trust.owed >= earlier.trust.owed })
    and if is_free and after.disputed_since is none {
      after.source.has_had_its_due(earlier, sample, now)
    }
}

// An instrument has been agreed with just if it is as a look ends, or had been and hasn't changed.
pub spec fn Quantity.has_noted_agreements(
  self,
  before: Quantity,
  findings: [Finding],
  now: Instant,
) -> Bool {
  @instruments.size == before.instruments.size == findings.size
    and every index, each in @instruments {
      earlier = before.instruments[index]
      has_changed = findings[index] is :found(sample) and earlier.source.finds_new(sample)
      each.was_agreed_with()
        == (@has_live_ally(index, now) or (earlier.was_agreed_with() and not has_changed))
    }
}

spec fn Quantity.has_live_ally(self, subject: Size, now: Instant) -> Bool {
  source = @instruments[subject].source
  source.is_live(now) and source.reading() is some(ours) and any index, other in @instruments {
    index != subject
      and other.source.is_live(now)
      and other.source.reading() is some(theirs)
      and @agree(theirs.value, ours.value)
  }
}

// Says whether there are other live instruments, and a value differs from all of theirs.
spec fn Quantity.differs_from_all(self, subject: Size, value: Value, now: Instant) -> Bool {
  (any index, other in @instruments { index != subject and other.source.is_live(now) })
    and every index, other in @instruments {
      if index != subject and other.source.is_live(now) {
        other.source.reading() is some(theirs) and @differ(theirs.value, value)
      }
    }
}

// Says whether two other live instruments agree, and have both moved since the dispute began.
spec fn Quantity.has_two_voters(self, subject: Size, now: Instant) -> Bool {
  since = @instruments[subject].disputed_since else return false
  any first, one in @instruments {
    any second, other in @instruments {
      first != second
        and first != subject
        and second != subject
        and one.vote(since, now) is some(a)
        and other.vote(since, now) is some(b)
        and @agree(a, b)
    }
  }
}

spec fn Instrument.counts_as_peer(self, now: Instant) -> Bool {
  trust = @source.trust
  now - @source.heard <= @source.patience()
    and not trust.is_outvoted()
    and (trust.owed == 0 or trust.fault is :silent(_) | :rebooted | :counter_back(_, _) | :unproven)
}

// Says whether two peers agree, neither of which was still outvoted in `before`.
spec fn Quantity.has_two_peers(self, before: Quantity, now: Instant) -> Bool {
  any first, one in @instruments {
    any second, other in @instruments {
      first != second
        and one.counts_as_peer(now)
        and other.counts_as_peer(now)
        and not before.instruments[first].source.trust.is_outvoted()
        and not before.instruments[second].source.trust.is_outvoted()
        and one.source.reading() is some(a)
        and other.source.reading() is some(b)
        and @agree(a.value, b.value)
    }
  }
}

// Says whether a value differs from every other peer's, of those that weren't outvoted in `before`.
spec fn Quantity.differs_from_peers(
  self,
  before: Quantity,
  subject: Size,
  value: Value,
  now: Instant,
) -> Bool {
  every index, other in @instruments {
    if index != subject
        and other.counts_as_peer(now)
        and not before.instruments[index].source.trust.is_outvoted()
        and other.source.reading() is some(theirs) {
      @differ(theirs.value, value)
    }
  }
}

spec fn Instrument.changed(self) -> Instant { @source.latest?.changed else 0s }

// This is README.md's rule.
pub spec fn Quantity.gives_way(self, subject: Size, now: Instant) -> Bool {
  instrument = @instruments[subject]
  latest = instrument.source.latest else return false
  reading = latest.reading else return false
  now - latest.changed > instrument.source.patience()
    and @differs_from_all(subject, reading.value, now)
    and any other in @instruments {
      changes = other.source.new_readings_since(latest.changed)
      other.source.is_live(now)
        and other.source.latest is some(theirs)
        and theirs.changed > latest.changed
        and (changes >= 3 or (changes >= 1 and instrument.was_agreed_with()))
    }
}

// Says whether it's the first live instrument that doesn't give way.
pub spec fn Quantity.is_first_choice(self, subject: Size, now: Instant) -> Bool {
  not @gives_way(subject, now) and every index, each in @instruments {
    if index < subject and each.source.is_live(now) { @gives_way(index, now) }
  }
}
