// Compares an instrument's reading with the others', and remembers which have been agreed with.
part of quantity

type Comparison =
  | agreeing
  | differing
  | incomparable  // There's no tolerance, or one of the values is a text.

fn Quantity.compare(self, first: Value, second: Value) -> Comparison {
  tolerance = @tolerance else return :incomparable
  (some(a), some(b)) = (first.float(), second.float()) else return :incomparable
  if are_apart(a, b, tolerance) { :differing } else { :agreeing }
}

fn Quantity.agree(self, first: Value, second: Value) -> Bool {
  @compare(first, second) is :agreeing
}

fn Quantity.differ(self, first: Value, second: Value) -> Bool {
  @compare(first, second) is :differing
}

// What another live instrument of the same quantity reads.
pub data Witness { name: Text, reading: Reading }

fn Quantity.witnesses(self, index: Size, now: Instant) -> List<Witness> {
  claim every witness in result {
    any other, each in @instruments {
      other != index
        and each.source.is_live(now)
        and identical(each.source.reading(), some(witness.reading))
    }
  }

  claim every other, each in @instruments {
    if other != index and each.source.is_live(now) {
      any witness in result { identical(each.source.reading(), some(witness.reading)) }
    }
  }

  var witnesses = List<Witness>()
  for other, instrument in @instruments {
    if other == index or not instrument.source.is_live(now) { continue }
    reading = instrument.source.reading() else panic("a live source has a reading")
    witnesses.push(Witness { name: instrument.name, reading })
  }

  witnesses
}

// Returns the other live instruments that disagree with a value from the one at `index`.
pub fn Quantity.dissenters(self, index: Size, value: Value, now: Instant) -> List<Witness> {
  @witnesses(index, now).filter(witness => @differ(witness.reading.value, value))
}

// A value is in dispute if there are other live instruments, and all of them differ from it.
fn Quantity.is_disputed(self, index: Size, value: Value, now: Instant) -> Bool {
  claim result == @differs_from_all(index, value, now)

  0 < @dissenters(index, value, now).size == @witnesses(index, now).size
}

// Says whether an instrument is live, and agrees at present with another that is.
fn Quantity.agrees_with_a_witness(self, index: Size, now: Instant) -> Bool {
  claim result == @has_live_ally(index, now)

  source = @instruments[index].source
  source.is_live(now)
    and source.reading() is some(ours)
    and @witnesses(index, now).any(witness => @agree(witness.reading.value, ours.value))
}

// Says whether, since it last changed, it has been seen live and agreeing with another that was.
pub fn Instrument.was_agreed_with(self) -> Bool {
  @source.reading() is some(reading) and @agreed_on == reading.fingerprint
}

// `earlier` has the fingerprint of each reading that had been agreed with before this look.
fn Quantity.note_agreements(edit self, earlier: [u64?], now: Instant) {
  proved require earlier.size == @instruments.size
  claim identical(self, Quantity { ..old self, instruments: @instruments })
  claim @instruments.size == old @instruments.size
  claim every index, each in @instruments {
    identical(each, Instrument { ..(old @instruments)[index], agreed_on: each.agreed_on })
      and each.was_agreed_with()
        == ((old self).has_live_ally(index, now)
          or (each.source.reading() is some(reading) and earlier[index] == reading.fingerprint))
  }

  agrees_now = List.filled_by(earlier.size, index => @agrees_with_a_witness(index, now))
  for index, edit each in @instruments {
    present = each.source.reading()?.fingerprint
    each.agreed_on = if agrees_now[index] or earlier[index] == present { present } else { none }
  }
}
