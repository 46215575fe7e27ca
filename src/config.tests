import ./sample

const mast = `{"name":"mast","file":"mast.json","value":"speed","calm":"20m"}`
const wind = `{"name":"wind","unit":"km/h","tolerance":10,"sources":[SOURCES]}`

fn config(quantities: Str, sources: Str) -> Text {
  `{"quantities":[` + quantities.replace("SOURCES", sources) + "]}"
}

fn refusal(text: Str) -> Text {
  _ = parse(text) catch e { return "{e}" }
  "accepted"
}

// Returns what's wrong with the mast once its calm period has been replaced by these fields.
fn source_refusal(fields: Str) -> Text {
  refusal(config(wind, mast.replace(`"calm":"20m"`, fields)))
}

test "a source needs only a name, a file, a value and a calm period" {
  [found] = parse(config(wind, mast)) else panic("there's one quantity")
  expect found.name == "wind" and found.unit == "km/h" and found.tolerance == 10.0
  expect found.sources[0].layout == Layout { value: "speed", is_numeric: true }
  expect found.sources[0].rules
    == Rules { calm: 20m, max_silence: 10m, clock_slack: 2m, recovery: 3 }
}

test "every setting of a source is read" {
  camera = """
    \{"name":"north","file":"cam/n.json","value":"smoke","details":["frame"],"counter":"n",
     "clock":"t","calm":"0s","max_silence":"1h30m","clock_slack":"5s","recovery":5,
     "never_repeats":true}
    """
  found = parse(config(`{"name":"smoke","sources":[SOURCES]}`, camera))
  layout = Layout { value: "smoke", details: ["frame"], counter: "n", clock: "t" }
  rules = Rules { calm: 0s, max_silence: 90m, clock_slack: 5s, recovery: 5, never_repeats: true }
  expect found[0].sources == [SourceSettings { name: "north", file: "cam/n.json", layout, rules }]
}

test "a mistake is refused, and named" {
  expect refusal(config("", "")).contains("needs a quantity")
  expect refusal(config(wind, "")).contains("needs a source")
  expect refusal(config("{wind},{wind}", mast)).contains("two quantities of one name")
  expect refusal(config(wind, "{mast},{mast}")).contains("two sources of one name")
  expect refusal(config(wind.replace("10", "-1"), mast)).contains("can't be negative")
  expect refusal(config(wind.replace("wind", `a\nb`), mast)).contains("control characters")
  expect refusal(config(wind.replace("wind", "a/b"), mast)).contains("can't have a slash")
  expect source_refusal(`"calm":"-1m"`).contains("must be a length of time")
  expect source_refusal(`"calm":"1m","recovery":1`).contains("at least 2")
  expect source_refusal(`"calm":"1m","countre":"n"`).contains("countre")
  expect source_refusal(`"calm":"1m","counter":"n","details":["n"]`).contains("in two ways")
}

test "a file has to be below the instruments' folder" {
  file = each("/etc/passwd", "../a", "a/./b", "a/", "")
  expect refusal(config(wind, mast.replace("mast.json", file))).contains("must be a path below")
}

test "a detail can't be the object that holds the clock" {
  expect source_refusal(`"calm":"1m","clock":"wind.time","details":["wind"]`)
    .contains("in two ways")
}

test "a config is refused just if a new count or date would pass for new values" {
  role = each("counter", "clock")
  advancing = each("a", "b.a", "b.ab", "b.c.a", "bc.a")
  detail = each("a", "b", "b.a", "b.ab", "b.c", "b.c.a", "bc", "bc.a")
  layout = Layout { value: "speed", details: [detail] }
  hashes = ["", advancing].map(changed => {
    [a, b_a, b_ab, b_c_a, bc_a] = ["a", "b.a", "b.ab", "b.c.a", "bc.a"].map(
      name => if name == changed { 2 } else { 1 }
    ) else panic("there are five")
    file = """
      \{"speed":5,"a":{a},"b":\{"a":{b_a},"ab":{b_ab},"c":\{"a":{b_c_a}}},"bc":\{"a":{bc_a}}}
      """
    sample.parse(file, Moment.epoch(), layout).fingerprint
  })

  verdict = source_refusal("\"calm\":\"1m\",\"{role}\":\"{advancing}\",\"details\":[\"{detail}\"]")
  expect (verdict == "accepted") == (hashes[0] == hashes[1])
}

test "a noise or a range that makes no sense is refused, and named" {
  (fields, name) = each(
    (`"noise":-1`, `.noise": can't be negative`),
    (`"noise":"0.2"`, ".noise"),
    (`"noise":0.2,"never_repeats":true`, "noise and never_repeats"),
    (`"noise":0,"never_repeats":true`, "noise and never_repeats"),
    (`"min":5,"max":4`, "min that's above its max"),
    (`"min":"0"`, ".min"),
    (`"max":true`, ".max"),
    (`"max":1e999`, ".max"),
  )
  expect source_refusal(`"calm":"1m",` + fields).contains(name)
}

test "a scale of 0, or a scale or an offset that isn't a number, is refused and named" {
  (fields, name) = each(
    (`"scale":0`, `.scale": can't be 0`),
    (`"scale":-0.0`, `.scale": can't be 0`),
    (`"scale":1e-999`, `.scale": can't be 0`),
    (`"scale":1e999`, ".scale"),
    (`"scale":"3.6"`, ".scale"),
    (`"scale":null`, "scale that isn't a number"),
    (`"offset":true`, ".offset"),
    (`"offset":-1e999`, ".offset"),
    (`"offset":null`, "offset that isn't a number"),
  )
  expect source_refusal(`"calm":"1m",` + fields).contains(name)
}
