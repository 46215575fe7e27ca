// Reads a history that an earlier version saved.
part of history

data HistoryV1 {
  changes: List<Change> = [],
  waited: Int = 0,
  open_repeat: Int = 0,
  since_loop: Int? = none,
  caught: Lap? = none,
}

pub HistoryV1 is Bytes

pub History is Bytes {
  version = 2
  fn upgrade(take old: HistoryV1) -> History {
    loop_state = LoopState.new(old.caught, old.since_loop)
    History { changes: old.changes, waited: old.waited, repeat_length: old.open_repeat, loop_state }
  }
}

// The earliest versions didn't keep the lap of a loop that they had caught. It's found at the next
// change and not in `upgrade`, or the stop for the upgrade would lose the source's place in it.
fn History.recover_lap(edit self) {
  if @loop_state.lap is not none or not @loop_state.is_unbroken() { return }
  repeat = repeats.longest(@changes)
  if repeats.likelihood(@changes, repeat) is :looping(_) {
    @loop_state.enter(@lap_of_exact_repeat(repeat))
  }
}
