// Lets two instruments that agree outvote a third, and hold it back until it agrees too.
part of quantity

// Returns what the others make of the value that an instrument is about to read.
fn Quantity.dissent(
  self,
  index: Size,
  reading: Value?,
  is_disputed: Bool,
  now: Instant,
) -> Dissent {
  if is_disputed and @has_majority_against(index, now) { return :contradicted }
  if reading is some(value) and @is_held_back(index, value, now) { :held_back } else { :unopposed }
}

fn Quantity.has_majority_against(self, index: Size, now: Instant) -> Bool {
  claim result == @has_two_voters(index, now)

  since = @instruments[index].disputed_since else return false
  var votes = @instruments.map(each => each.vote(since, now))
  votes[index] = none

  prove if @has_two_voters(index, now) { @has_two_agreeing(votes) }
  @has_two_agreeing(votes)
}

// Only instruments that have been seen to move since the dispute began get a vote. Otherwise two
// that had iced up together would outvote the one that still turns.
fn Instrument.vote(self, since: Instant, now: Instant) -> Value? {
  if @source.is_live(now) and @source.has_moved(since) { @source.reading()?.value } else { none }
}

// Says whether an instrument has been outvoted, and two of its peers agree with each other, and
// none with its value. An outvoted instrument is no peer, so it isn't its own.
fn Quantity.is_held_back(self, index: Size, value: Value, now: Instant) -> Bool {
  claim result
    == (@instruments[index].source.trust.is_outvoted()
      and @has_two_peers(self, now)
      and @differs_from_peers(self, index, value, now))

  if not @instruments[index].source.trust.is_outvoted() { return false }
  peers = @instruments.map(each => each.value_as_peer(now))
  prove every at, each in @instruments {
    identical(peers[at], if each.counts_as_peer(now) { each.source.reading()?.value } else { none })
  }

  prove @has_two_agreeing(peers) == @has_two_peers(self, now)
  peers.all(peer => if peer is some(theirs) { @differ(theirs, value) } else { true })
    and @has_two_agreeing(peers)
}

fn Instrument.value_as_peer(self, now: Instant) -> Value? {
  if @source.is_peer(now) { @source.reading()?.value } else { none }
}

fn Quantity.has_two_agreeing(self, values: [Value?]) -> Bool {
  any first, one in values {
    one is some(a)
      and any second, other in values { first != second and other is some(b) and @agree(a, b) }
  }
}
