// Chooses the instrument whose reading is shown.
part of quantity

// Returns the index of the instrument to show. If none is live, it has the youngest reading.
pub fn Quantity.best(self, now: Instant) -> Size? {
  claim (result is none) == @instruments.all(each => each.source.reading() is none)
  claim if result is some(index) {
    index < @instruments.size and @instruments[index].source.reading() is not none
  }

  // A live source is never passed over for one that isn't.
  claim if result is some(index) and @instruments.any(each => each.source.is_live(now)) {
    @instruments[index].source.is_live(now)
  }

  claim if result is some(index) { @is_first_choice(index, now) }

  @best_live(now) else @youngest()
}

fn Quantity.best_live(self, now: Instant) -> Size? {
  claim if result is some(index) { index < @instruments.size and @is_first_choice(index, now) }

  for index, instrument in @instruments {
    if instrument.source.is_live(now) and not @is_left_behind(index, now) { return index }
  }

  // The live instrument that changed last is never left behind, so here none is live.
  spec newest = @instruments.filter(each => each.source.is_live(now)).max_by(each => each.changed())
  prove newest is none
  none
}

// Says whether an instrument has stood still for several beats, and agrees with no other, while
// another has moved. Its calm period keeps it trusted, but their readings are the better ones.
pub fn Quantity.is_left_behind(self, index: Size, now: Instant) -> Bool {
  claim result == @gives_way(index, now)
  claim if result {
    any other in @instruments {
      other.source.is_live(now) and other.changed() > @instruments[index].changed()
    }
  }

  instrument = @instruments[index]
  latest = instrument.source.latest else return false
  reading = latest.reading else return false

  // If its reading was once agreed with, one move shows that the other has left it. If not, it may
  // have measured a real change, so the other has to keep moving.
  needed = if instrument.was_agreed_with() { 1 } else { readings_to_keep_moving }
  now - latest.changed > instrument.source.patience()
    and @is_disputed(index, reading.value, now)
    and @instruments.any(other => {
      other.source.is_live(now)
        and other.source.latest is some(theirs)
        and theirs.changed > latest.changed
        and other.source.new_readings_since(latest.changed) >= needed
    })
}

fn Quantity.youngest(self) -> Size? {
  var youngest: Size? = none, measured = 0s
  for index, instrument in @instruments {
    reading = instrument.source.reading() else continue
    if youngest is none or reading.measured > measured {
      youngest = index
      measured = reading.measured
    }
  }

  youngest
}
