// Follows a source round a loop that it has been caught in, by the order of its values alone.
import bytes { Bytes }

// A loop may skip a step, or have one garbled. But a coarse instrument that has been mended keeps
// to parts of the order by chance, so it has to be able to leave without giving other values.
const breaks_to_leave = 3

pub type Lap {
  values: List<u64>,       // fingerprints, of which some may come more than once
  places: List<Size>,      // where in them the source may be now
  pub readonly kept: Int,  // how many changes in a row have been in this order
  breaks: Int = 0,         // how many haven't, since it last went all the way round
}
  claim every place in @places { place < @values.size }

pub Lap is Bytes

// The source is at the last of the values.
pub fn Lap.new(take values: List<u64>, kept: Int) -> Lap {
  require not values.is_empty()

  Lap { places: [values.size - 1], values, kept }
}

pub fn Lap.is_left(self) -> Bool { @breaks >= breaks_to_leave }

pub spec fn Lap.has(self, fingerprint: u64) -> Bool { @values.has(fingerprint) }

// Says whether these values come next, from any place where the source may be.
pub spec fn Lap.expects(self, fingerprint: u64) -> Bool {
  any place in @places { @values[(place + 1) % @values.size] == fingerprint }
}

// Says whether it's the same lap, and has gone on one step from each place that expected the
// values.
pub spec fn Lap.goes_on_from(self, before: Lap, fingerprint: u64) -> Bool {
  @values == before.values and every place in before.places {
    next = (place + 1) % @values.size
    if @values[next] == fingerprint { @places.has(next) }
  }
}

// Says whether it's the same lap, and has ruled out no place.
pub spec fn Lap.stays_at(self, before: Lap) -> Bool {
  @values == before.values and every place in before.places { @places.has(place) }
}

// Takes in a change, and returns whether it keeps to the order.
pub fn Lap.follow(edit self, fingerprint: u64) -> Bool {
  claim result == (old self).expects(fingerprint) and @goes_on_from(old self, fingerprint)
  claim if result { @has(fingerprint) }

  @places = @places.map(place => @after(place)).filter(place => @values[place] == fingerprint)
  if @places.is_empty() {
    @places = @every_place().filter(place => @values[place] == fingerprint)
    @kept = 1
    @breaks += 1
    return false
  }

  @kept += 1
  if @kept > @values.size { @breaks = 0 }
  true
}

// A source that was on the lap may have gone any way round it while the watcher was away.
pub fn Lap.note_absence(edit self) {
  claim @stays_at(old self)

  if not @places.is_empty() { @places = @every_place() }
  prove every place in old @places { @places[place] == place }
}

fn Lap.after(self, place: Size) -> Size { (place + 1) % @values.size }

fn Lap.every_place(self) -> List<Size> { List.filled_by<Size>(@values.size, place => place) }
