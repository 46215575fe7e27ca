// What the setting `never_repeats` does, as a reader of the report sees it.
import ./tower { Tower }

const humidity_config = """
  \{"quantities":[\{"name":"humidity","sources":[
    \{"name":"mast","file":"mast","value":"v","counter":"n","calm":"2h"}]}]}
  """

fn Tower.measure(edit self, values: [Int]) {
  for value in values {
    @watch_for_a_minute()
    @write("mast", "\"v\":{value}")
    @look()
  }
}

fn Tower.set_never_repeats(edit self) {
  @config = @config.replace(`"calm"`, `"never_repeats":true,"calm"`)
  @restart()
}

// Returns the source's state and age, such as "looping, needs 3, 8m+".
fn Tower.state(self) -> Text {
  source = @source()
  reading = source.reading else panic("it has written")
  expect reading.age_seconds == reading.age_seconds.round_down(1m)
  age = "{reading.age_seconds / 1m}m{if reading.may_be_older { "+" } else { "" }}"
  fault = source.fault else return "live, {age}"
  "{fault}, needs {source.updates_needed}, {age}"
}

test "a source has to earn trust again when the setting is turned on or off" {
  var tower = Tower.new(humidity_config)
  tower.measure([40, 41, 42, 43])
  tower.set_never_repeats()
  expect tower.state() == "unproven, needs 3, 0m"
  tower.measure([43, 43, 43])
  expect tower.state() == "live, 3m"
  tower.config = humidity_config
  tower.restart()
  expect tower.state() == "unproven, needs 3, 3m"
}
