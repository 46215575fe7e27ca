// What the settings `scale` and `offset` do, as a reader of the report sees it.
import ./sample { Value }
import ./tower { Tower, config_with, having_given }

test "a spare in m/s agrees with a mast in km/h, and stands in for it" {
  var tower = Tower.new(config_with(["", `"scale":3.6,`], tolerance: 10))
  for minute, spare in [8.0, 9.0, 9.5, 10.0] { tower.give_each([F64(30 + 2 * minute), spare]) }
  expect tower.quantity().source == "a" and tower.quantity().remarks.is_empty()
  expect tower.source(1).is_trusted and tower.source(1).reading?.value == Value.of(36.0)
  for spare in [10.1, 10.2, 10.3, 10.4] { tower.give_each([none, spare]) }
  expect tower.source().fault == "silent"
  expect tower.quantity().is_live and tower.quantity().source == "b"
  expect tower.quantity().reading?.value.text() == "37.44"
}

test "sources that give the same numbers disagree if their corrections do" {
  var tower = Tower.new(config_with([`"scale":3.6,`, "", ""], tolerance: 10))
  for minute in 0..=3 { tower.give_each([F64(10 + minute); 3]) }
  expect tower.quantity().remarks == ["b disagrees", "c disagrees"]
  for minute in 4..=7 { tower.give_each([F64(10 + minute); 3]) }
  expect tower.source().fault == "outvoted"
}

test "a reading is its value times the scale, plus the offset" {
  celsius = `"scale":0.5555555556,"offset":-17.7777777778,`
  (settings, values, readings) = each<(Str, List<F64>, Str)>(
    (celsius, [68.0, 32.0, 70.0], "20 0 21.111111"),
    (`"scale":-1,"offset":100,`, [30.0], "70"),
    (`"scale":0.001,`, [-0.0001], "0"),
    (`"scale":1,`, [0.1234567], "0.123457"),
    (`"offset":0,`, [0.1234567], "0.123457"),
    ("", [0.1234567], "0.1234567"),
  )
  var tower = Tower.new(config_with([settings])), shown = List<Text>()
  for value in values {
    tower.give([value])
    shown.push(tower.source().reading?.value.text() else "none")
  }

  expect shown.join(" ") == readings
}

test "the range is held against the corrected value, which its remark gives" {
  settings = `"scale":0.1,"min":0,"max":100,`
  var tower = having_given([970.0, 980.0, 990.0, 1000.0], settings)
  expect tower.summary() == "100: live, 0m"
  tower.give([1001.0])
  expect tower.summary() == "100: out_of_range, needs 3, 1m"
  expect tower.source().remarks[0] == "it gave 100.1, which is above its max of 100"
  expect having_given([-5.0], settings).source().remarks[0]
    == "it gave -0.5, which is below its min of 0"
}

test "the noise is held against the corrected value, and details aren't corrected" {
  settings = `"scale":3.6,"noise":0.4,` + each("", `"details":["d"],`)
  var tower = having_given([5.0, 6.0, 7.0, 10.0, 10.1], settings)
  expect tower.summary() == "36: live, 1m"
  tower.give([10.2])
  expect tower.summary() == "36.72: live, 0m"
}

test "two values that round to the same millionth are a change, unless they're within the noise" {
  (noise, outcome) = each(("", "0: live, 0m"), (`"noise":0,`, "0: live, 3m+"))
  expect having_given([1.0, 2.0, 3.0, 4.0], `"scale":1e-9,` + noise).summary() == outcome
}

test "a value that's too large to correct is a missed update, as a text is" {
  var tower = having_given([1.0, 2.0, 3.0, 4.0], `"scale":10,`)
  tower.give([1e308])
  expect tower.summary() == "40: live, 1m"
  expect tower.source().remarks == ["can't use a: v is too large once it's corrected"]
  tower.give_fields(`"v":"ERR"`)
  expect tower.summary() == "40: live, 2m"
  expect tower.source().remarks == ["can't use a: v isn't a number"]
}

test "a restart corrects nothing again, and doesn't hide a freeze" {
  var tower = having_given([20.0, 21.0, 22.0, 23.0, 23.0, 23.0], `"offset":-2,`)
  tower.restart()
  tower.give([23.0])
  expect tower.summary() == "21: live, 3m"
  tower.give([23.0; 8])
  expect tower.summary() == "21: frozen, needs 3, 11m"
}

test "a new offset shows at once, and the source has to earn trust again" {
  var tower = having_given([20.0, 21.0, 22.0, 23.0], "")
  tower.pass(1m)
  tower.write("a", `"v":30`)
  tower.restart_with(`"offset":-2,`)
  expect tower.summary() == "28: unproven, needs 2, 0m+"
  tower.give([32.0, 34.0, 36.0])
  expect tower.summary() == "34: live, 0m"
}

test "each new correction replaces the last, and keeps the age, even if the file has gone" {
  var tower = having_given([1.0, 2.0, 3.0, 4.1234567, 4.1234567], `"scale":1e-9,`)
  if each(false, true) { tower.files.clear() }
  for (settings, reading) in [
    (`"scale":10,`, "41.234567"),
    (`"offset":-2,`, "2.123457"),
    ("", "4.1234567"),
  ] {
    tower.restart_with(settings)
    expect tower.summary() == "{reading}: unproven, needs 3, 1m"
  }
}

test "the same correction in other words costs no trust" {
  var tower = having_given([1.0, 2.0, 3.0, 4.0], `"scale":10,`)
  tower.restart_with(each(`"scale":1e1,`, `"scale":10.0,"offset":-0,`))
  expect tower.summary() == "40: live, 0m"
}

test "a new correction is no new value for a frozen source" {
  var tower = having_given([1.0, 2.0, 3.0] + [4.0; 12], "")
  tower.restart_with(`"offset":5,`)
  expect tower.summary() == "9: unproven, needs 3, 11m"
  tower.give([4.0; 3])
  expect tower.summary() == "9: frozen, needs 3, 14m"
}

test "a source that never repeats is held to the values that it gave, and not to its readings" {
  strict = `"never_repeats":true,`
  var tower = having_given([1.0, 2.0, 3.0, 4.0], strict)
  tower.restart_with(strict + `"offset":-4,`)
  tower.give([5.0, 6.0, 7.0])
  expect tower.summary() == "3: live, 0m"
  tower.give([2.0])
  expect tower.summary() == "-2: looping, needs 3, 6m+"
}

test "a new correction may put a value out of range, into range or beyond the noise" {
  bounds = `"noise":0.5,"max":100,`
  (last, correction, outcome) = each(
    (99.25, `"offset":-2,`, "97: unproven, needs 3, 1m"),
    (99.25, `"offset":2,`, "no reading: unproven"),
    (99.25, `"scale":-4,`, "-397: unproven, needs 3, 1m+"),
    (101.0, `"offset":-2,`, "99: unproven, needs 3, 1m+"),
  )
  var tower = having_given([96.0, 97.0, 98.0, 99.0, last], bounds)
  tower.restart_with(bounds + correction)
  expect tower.summary() == outcome
  tower.restart()
  expect tower.summary() == outcome
}

test "a reading that can't be corrected is dropped, and is no younger if the correction goes" {
  var tower = Tower.new(config_with([""]))
  tower.give_fields(each(`"v":1e308`, `"v":"ERR"`))
  before = tower.source().reading?.value else panic("it has written")
  tower.watch_for_a_minute()
  tower.restart_with(`"scale":10,`)
  expect tower.summary() == "no reading: unproven"
  expect tower.source().remarks[0].starts_with("can't use a: ")
  tower.restart_with("")
  expect tower.summary() == "{before}: unproven, needs 3, 1m+"
}

test "a last value that can't be corrected leaves the reading as it is" {
  var tower = having_given([1.0, 2.0, 3.0, 4.0, 1e308], `"max":100,`)
  tower.restart_with(`"scale":10,`)
  expect tower.summary() == "40: unproven, needs 3, 1m"
  tower.give([4.0; 3])
  expect tower.summary() == "40: live, 4m"
}

test "an update that was too large for the old correction is as old as its file under the new" {
  var tower = having_given([1.0, 2.0, 3.0, 4.0, 1e308], `"scale":10,`)
  tower.watch_for_a_minute()
  expect tower.summary() == "40: live, 2m"
  tower.restart_with(`"scale":-1,`)
  expect tower.summary() == "-1e+308: unproven, needs 2, 1m+"
}

test "a source that takes over another's record has its own correction" {
  var tower = having_given([1.0, 2.0, 3.0, 4.0], `"scale":10,`)
  tower.config = config_with([`"scale":10,`, `"offset":1,`, ""])
    .replace(`"file":"b"`, `"file":"a"`)
    .replace(`"file":"c"`, `"file":"a"`)
  tower.restart()
  expect tower.quantity().sources.filter_map(each => each.reading?.value.text()) == ["40", "5", "4"]
}

// A memory from before there were corrections. Its source reads 10, and has just wavered to 10.1.
const earlier_memory = """
  Gt+mG/y8QyaCcxzdaaEE3zA6XsnesvJEd2luZOChBzUD3zAXMgdH0Ek+tqn9GwCj4RFBYYo2A1gbLydnUR6hyciuy2PsGfJt
  94YAAHJdhGrFeV6Psq4CgkQUrUKGxg2PQpSRwqp33vf+4AXBdmvBMuFEMTAuMUAeACN6OhdlBh+Eh9Kasfm+5IIzitrhHgAj
  ejoXZQYbAKPhEQGEYRqUkU2a9/4bABxODsF2a8Ey4UIxMAEfHPvqmGm7XysbAKPhERsAHE4OAIjGJOcxuzRzX5WG2Iyr4X/8
  GwAOJwcbgAmNJcF2a8Ey4UMxMDAbAEbDI8F2a8Ey4UMwLjLgAwAAhKdIeEwfu7P8AMBeaQAAgZ4i6gQAh5MDAIeTAwCHkwMA
  h5MDhLxnH3u8x2PsAOAApQS8Z4W1E7j3/gAbAIeTAwAfuV/u761qPAwAGwAOJwcAHy/wnkQIGO+XABsAlboKAB9y1rddqIvr
  5wAbABxODgAfHPvqmGm7XysAGwCj4REAH4SH0pqx+b7k6gMADicHAJW6CgAcTg4bAKPhEQDg4Ib5GoMsj0KUkfSpwqrgAUFu
  QXYBYEFh4IIp2trhg8tcM4r7wBsAR3XoHgAjejoXZQZFZmlyc3QbAKPhEQ==
  """

test "a reading that an earlier version saved is corrected at once, or left as it is" {
  (correction, outcome) = each(
    ("", "10: live, 1m"),
    (`"offset":-2,`, "8: unproven, needs 3, 1m"),
    (`"scale":3.6,`, "36.36: unproven, needs 3, 1m+"),
  )
  config = config_with([`"noise":0.2,"max":100,` + correction])
  var tower = Tower.from_memory(earlier_memory, config, count: 0)
  tower.restart()
  expect tower.summary() == outcome
}
