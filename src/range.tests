// What the settings `min` and `max` do, as a reader of the report sees it.
import ./sample { Value }
import ./tower { Tower, config_with, having_given }

const percent = `"min":0,"max":100,`

test "an error code is never a reading, and the spare is shown until the source is back" {
  var tower = Tower.new(config_with([percent, ""]))
  for minute in 0..=3 { tower.give_each([F64(97 + minute), F64(50 + minute)]) }
  expect tower.summary() == "100: live, 0m"
  for minute in 4..=20 {
    tower.give_each([-999.0, F64(50 + minute)])
    expect tower.summary() == "100: out_of_range, needs 3, {minute - 3}m"
    expect tower.source().remarks[0] == "it gave -999, which is below its min of 0"
    expect tower.quantity().is_live and tower.quantity().source == "b"
  }

  for minute in 21..=23 {
    tower.give_each([F64(minute - 21), F64(50 + minute)])
    expect tower.quantity().is_live
    expect tower.quantity().source == if minute < 23 { "b" } else { "a" }
  }
}

test "coming back to the old reading is no change, whatever details came in between" {
  var tower = having_given(
    [37.0, 38.0, 39.0, 40.0, 40.0],
    percent + each("", `"details":["d"],`, `"never_repeats":true,`),
  )
  tower.give([101.0], detail: 1)
  expect tower.source().remarks
    == ["it gave 101, which is above its max of 100", "needs 3 good updates"]
  tower.give([40.0; 3])
  expect tower.summary() == "40: live, 5m"
  tower.give([40.0; 5])
  expect tower.summary() == "40: live, 10m"
  tower.give([40.0])
  expect tower.summary() == "40: frozen, needs 3, 11m"
}

test "a first sample that's out of range leaves no reading" {
  var tower = having_given([101.0], percent)
  tower.restart()
  expect tower.summary() == "no reading: out_of_range"
  expect not tower.quantity().is_live and tower.quantity().reading is none
  tower.give([50.0, 51.0, 52.0])
  expect tower.summary() == "52: live, 0m"
}

test "it's named ahead of a counter that stuck or fell" {
  var tower = having_given([37.0, 38.0, 39.0, 40.0], percent)
  tower.count -= each(1, 2)
  tower.give([101.0])
  expect tower.summary() == "40: out_of_range, needs 3, 1m"
}

test "a source that stays out of range past its calm period needs new values" {
  (minutes, outcome) = each((10, "50: live, 2m"), (11, "50: out_of_range, needs 2, 2m"))
  expect having_given([40.0] + List.filled(minutes, 101.0) + [50.0; 3], percent).summary()
    == outcome
}

test "a reading outside a new range is dropped, and is no younger if the range goes again" {
  var tower = having_given([117.0, 118.0, 119.0, 120.0], "")
  tower.restart_with(`"max":100,`)
  expect tower.summary() == "no reading: unproven" and not tower.quantity().is_live
  tower.give([120.0, 120.0])
  expect tower.summary() == "no reading: out_of_range"
  tower.restart_with("")
  expect tower.summary() == "120: unproven, needs 3, 2m+"
}

test "a value that a new range allows has the age of the reading that it replaces" {
  var tower = having_given([37.0, 38.0, 39.0, 40.0, 101.0, 102.0], percent)
  tower.restart_with(each("", `"max":102,`, `"min":50,`))
  expect tower.summary() == "102: unproven, needs 3, 2m+"
  tower.give([102.0; 3])
  expect tower.summary() == "102: live, 5m+"
}

test "with no reading to replace, its age and its calm period count from when it appeared" {
  var tower = having_given([101.0, 101.0, 101.0, 102.0, 102.0], percent)
  tower.restart_with("")
  expect tower.summary() == "102: unproven, needs 3, 1m+"
  tower.give([102.0; 9])
  expect tower.summary() == "102: live, 10m+"
}

test "a new range can't make a source that never repeats live on values that it went back to" {
  strict = `"never_repeats":true,`
  var tower = having_given([37.0, 120.0, 39.0, 40.0], strict)
  tower.restart_with(strict + percent)
  tower.give([120.0])
  tower.restart_with(strict)
  tower.give([120.0; 3])
  expect tower.summary() == "120: unproven, needs 3, 6m+"
}

test "a text is in no range, but the number that it spells is, and is as old" {
  var tower = Tower.new(config_with([""]))
  tower.write("a", `"v":"40"`)
  tower.look()
  tower.restart_with(each(`"min":0,`, `"max":100,`))
  expect tower.summary() == "no reading: unproven"
  expect tower.source().remarks[0] == "can't use a: v isn't a number"
  tower.give([40.0; 4])
  expect tower.summary() == "40: live, 4m+"
}

test "a limit is in range however it's spelled, and the next number isn't" {
  (limit, value, is_in_range) = each(
    ("0.10", "1e-1", true),
    ("0.10000000000000001", "0.10000000000000001", true),
    ("-0", "0.0", true),
    ("1e300", "1e300", true),
    ("0.1", "0.10000000000000002", false),
    ("9007199254740992", "9007199254740993", false),
  )
  var tower = Tower.new(config_with(["\"min\":{limit},\"max\":{limit},"]))
  tower.write("a", "\"v\":{value}")
  tower.look()
  expect tower.source().reading?.value == if is_in_range { Value.parse_number(value) } else { none }
}
