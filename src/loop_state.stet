// Where a source stands with the loop that it was last caught in, if any.
import bytes { Bytes }
import ./lap { Lap }

// After some updates are missed, the pace of this many changes is unknown.
const unpaced_changes = 2

// The two parts end separately. New values end the suspicion, but the lap outlasts a few of them.
pub type LoopState {
  pub readonly lap: Lap?,  // the loop's order, until the source has left it
  changes_since: Int?,     // since the last that was the loop's, while it may still be going round
}

pub LoopState is Bytes

pub fn LoopState.new(take lap: Lap? = none, changes_since: Int? = none) -> LoopState {
  LoopState { lap, changes_since }
}

// Says whether the source is going round the loop, as far as the watcher knows.
pub fn LoopState.is_unbroken(self) -> Bool { @changes_since == 0 }

pub fn LoopState.is_suspected(self) -> Bool { @changes_since is not none }

pub fn LoopState.enter(edit self, take lap: Lap) {
  @lap = lap
  @changes_since = 0
}

// Takes in a change. If it keeps to the loop's order, returns how many in a row have.
pub fn LoopState.follow(edit self, fingerprint: u64) -> Int? {
  edit lap = @lap else return none
  if not lap.follow(fingerprint) { return none }
  @changes_since = 0
  lap.kept
}

// Counts a change that's no part of a loop. The source stays suspected for as long as it gives
// values that it has had before, and its changes since the loop are one exact repeat.
pub fn LoopState.note_break(edit self, is_familiar: Bool, repeat_length: Size) {
  if @lap?.is_left() == true { @lap = none }
  count = 1 + (@changes_since else return)
  @changes_since = if is_familiar and repeat_length >= count - unpaced_changes {
    count
  } else {
    none
  }
}

// A loop that's broken by the watcher's absence hasn't ended, by chance or otherwise.
pub fn LoopState.note_absence(edit self) {
  if edit @lap is some(lap) { lap.note_absence() }
  if @is_suspected() { @changes_since = 0 }
}
