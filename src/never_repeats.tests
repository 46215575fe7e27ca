// What the setting `never_repeats` does, as a reader of the report sees it.
import random
import ./tower { Tower }

const humidity_config = """
  \{"quantities":[\{"name":"humidity","sources":[
    \{"name":"mast","file":"mast","value":"v","counter":"n","calm":"2h"}]}]}
  """

const camera_config = """
  \{"quantities":[\{"name":"smoke","sources":[\{"name":"north","file":"camera","value":"smoke",
    "details":["frame"],"counter":"n","calm":"2h","never_repeats":true}]}]}
  """

fn Tower.film(edit self, frames: [Int]) {
  for frame in frames {
    @watch_for_a_minute()
    @write("camera", "\"smoke\":\"none\",\"frame\":\"f{frame}\"")
    @look()
  }
}

fn Tower.measure(edit self, values: [Int]) {
  for value in values {
    @watch_for_a_minute()
    @write("mast", "\"v\":{value}")
    @look()
  }
}

fn Tower.set_never_repeats(edit self) {
  @config = @config.replace(`"calm"`, `"never_repeats":true,"calm"`)
  @restart()
}

// Returns the source's state and age, such as "looping, needs 3, 8m+".
fn Tower.state(self) -> Text {
  source = @source()
  reading = source.reading else panic("it has written")
  expect reading.age_seconds == reading.age_seconds.round_down(1m)
  age = "{reading.age_seconds / 1m}m{if reading.may_be_older { "+" } else { "" }}"
  fault = source.fault else return "live, {age}"
  "{fault}, needs {source.updates_needed}, {age}"
}

test "a source has to earn trust again when the setting is turned on or off" {
  var tower = Tower.new(humidity_config)
  tower.measure([40, 41, 42, 43])
  tower.set_never_repeats()
  expect tower.state() == "unproven, needs 3, 0m"
  tower.measure([43, 43, 43])
  expect tower.state() == "live, 3m"
  tower.config = humidity_config
  tower.restart()
  expect tower.state() == "unproven, needs 3, 3m"
}

test "a replay that drops one frame in seven is never live" {
  var tower = Tower.new(camera_config), rng = random.new(1)
  for minute in 0..30 {
    tower.film([minute])
    expect tower.quantity().is_live == (minute >= 3)
  }

  tower.film([0])
  expect tower.state() == "looping, needs 3, 30m+"
  expect tower.source().remarks
    == ["it went back to values first seen 30m00s earlier", "needs 3 good updates with new values"]

  var frame = 0
  for minute in 31..=180 {
    frame = (frame + if rng.below(7) == 0 { 2 } else { 1 }) % 30
    tower.film([frame])
    expect tower.state() == "looping, needs 3, {minute - frame}m+"
  }

  tower.film([30, 31])
  expect tower.state() == "looping, needs 1, 0m"
  tower.film([32])
  expect tower.state() == "live, 0m"
}

test "a steady frame is no repeat, but one old frame is, even after a restart" {
  var tower = Tower.new(camera_config)
  tower.film([0, 1, 2, 3, 4, 4, 4, 4, 4])
  expect tower.state() == "live, 4m"
  tower.film([1])
  expect tower.state() == "looping, needs 3, 8m+"
  tower.film([5, 6])
  expect tower.state() == "looping, needs 1, 0m"
  tower.restart()
  tower.film([2])
  expect tower.state() == "looping, needs 3, 10m+"
  tower.film([7, 8, 9])
  expect tower.state() == "live, 0m"
}

test "a source that had gone back when it was given the setting isn't live on those values" {
  var tower = Tower.new(humidity_config)
  tower.measure([40, 41, 42, 43, 41])
  expect tower.state() == "live, 0m+"
  tower.set_never_repeats()
  expect tower.state() == "unproven, needs 3, 3m+"
  tower.measure([41, 41, 41])
  expect tower.state() == "unproven, needs 3, 6m+"
  tower.measure([44, 45, 46])
  expect tower.state() == "live, 0m"
}
