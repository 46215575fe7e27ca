// What the setting `noise` does, as a reader of the report sees it.
import ./tower { Tower, config_with, having_given }

const noisy = `"noise":0.2,`
const detailed = `"details":["d"],`

// These cups ice up at minute 4, and then give values from 0 to 0.2 that they never have before.
fn cups(minute: Int) -> F64 {
  [20.0, 22.0, 25.0, 21.0, 0.1].get(minute) else F64(minute * 73 % 200) / 1000.0
}

fn iced_until(last: Int) -> Tower {
  having_given(List.filled_by(last + 1, minute => cups(minute)), noisy)
}

test "iced cups that waver are frozen after their calm period, until they really move" {
  var tower = iced_until(14)
  expect tower.summary() == "0.1: live, 10m"
  expect tower.source().remarks == ["steady within 0.2 for 10m00s, with a calm period of 10m30s"]
  for minute in 15..=30 {
    tower.give([cups(minute)])
    expect tower.summary() == "0.1: frozen, needs 3, {minute - 4}m"
  }

  expect tower.source().remarks[0]
    == "its values were steady within 0.2 for 26m00s, past its calm period of 10m30s"
  for (speed, needed) in [(5.0, 2), (5.1, 2), (7.0, 1), (9.0, 0)] {
    tower.give([speed])
    expect tower.source().updates_needed == needed
  }
}

test "they give way to a spare that moves, but not to one that only wavers" {
  (step, shown) = each((1.0, "b"), (0.03, "a"))
  var tower = Tower.new(config_with([noisy, noisy], tolerance: 10))
  for minute in 0..=8 {
    spare = if minute < 4 { cups(minute) } else { 21.0 + step * F64(minute - 3) }
    tower.give_each([cups(minute), spare])
    expect if minute == 6 { tower.quantity().source == "a" }
  }

  expect tower.quantity().source == shown and tower.source().is_trusted
  expect tower.quantity().remarks.has("a has stood still") == (shown == "b")
}

test "a source is outvoted by its reading, even if it wavers into agreement" {
  var tower = Tower.new(config_with([`"noise":5,`, "", ""], tolerance: 10))
  for minute in 0..=7 {
    drift = F64(minute) / 10.0
    tower.give_each([if minute == 0 { 0.0 } else { 4.0 + drift }, 12.0 + drift, 12.0 + drift])
  }

  expect tower.source().fault == "outvoted"
}

test "a slow drift adds up, a new detail is new, and a stuck counter is judged exactly" {
  var tower = having_given([1.0, 2.0, 3.0, 40.0, 40.1, 40.2], noisy + detailed)
  expect tower.summary() == "40: live, 2m"
  tower.give([40.3])
  expect tower.summary() == "40.3: live, 0m"
  tower.give([40.4])
  expect tower.summary() == "40.3: live, 1m"
  tower.give([40.4], detail: 1)
  expect tower.summary() == "40.4: live, 0m"
  tower.count -= 1
  tower.give([40.5], detail: 1)
  expect tower.summary() == "40.4: counter_stuck, needs 3, 1m"
}

test "a stuck counter is named even after the calm period" {
  var tower = iced_until(20)
  tower.count -= 1
  tower.give([cups(21)])
  expect tower.summary() == "0.1: counter_stuck, needs 3, 17m"
}

test "a loop is caught at the same update as without noise" {
  (settings, reading) =
    each((`"noise":0.5,`, "14: looping, needs 3, 9m+"), ("", "14.1: looping, needs 3, 8m+"))
  lap = [10.0, 10.1, 12.0, 12.1, 14.0, 14.1, 16.0, 16.1]
  var tower = having_given(lap, settings)
  tower.give(lap[..5])
  expect tower.source().is_trusted
  tower.give([lap[5]])
  expect tower.summary() == reading
}

test "wavering earns as steady values do, unless it's a suspected repeat" {
  (last, needed) = each((0.2, 1), (0.1, 2))
  expect having_given([0.1, 0.0, last], noisy).source().updates_needed == needed
}

test "wavering earns a frozen source nothing after a restart or a reboot" {
  var tower = iced_until(30)
  tower.restart()
  expect tower.summary() == "0.1: frozen, needs 3, 26m"
  mark = each("", "+")
  if mark == "+" { tower.reboot() }
  tower.restart()
  for minute in 31..=35 {
    tower.give([cups(minute)])
    expect tower.summary() == "0.1: frozen, needs 3, {minute - 4}m{mark}"
  }
}

test "if the noise is taken out, the last value is the reading, and is no younger" {
  var tower = iced_until(30)
  tower.restart_with(each("", `"noise":0.01,`, noisy + `"min":0.15,`))
  expect tower.summary() == "0.19: unproven, needs 3, 26m+"
  tower.give([0.19])
  expect tower.summary() == "0.19: frozen, needs 3, 27m+"
}

test "a value that a new range allows only wavers if it had the reading's details" {
  (detail, outcome) = each((0, "100: unproven, needs 3, 1m"), (1, "100.1: unproven, needs 3, 1m+"))
  var tower = having_given([99.0, 100.0], detailed + `"max":100,`)
  tower.give([100.1], detail)
  tower.restart_with(detailed + noisy)
  expect tower.summary() == outcome
}

test "once noise has given way to never_repeats, wavering back to the reading is a replay" {
  var tower = having_given([38.0, 39.0, 40.0, 40.1, -999.0], noisy + `"min":0,`)
  tower.restart_with(`"min":0,"never_repeats":true,`)
  tower.give([40.0; 4])
  expect tower.summary() == "40: looping, needs 3, 6m+"
}

// A memory from before there was `noise`. Its source has the detail 0, and has just read 0.1.
const earlier_memory = """
  gnMc3WmhBN8wOl7J3rLyQXHgoQc1A98wFzIHR9BJPrap/RsAHE4OQWGKNgNYGy8nZ1EeocnIrstj7BnybfeDcl3FebKugkQU
  rUKFxg2PQpSRd973/uAFwXZrwTLhQzAuMR4AnOY2F2UGHwJQyO/nlLBOgjOK2uEeAJzmNhdlBhsAHE4Og2EalJFNmhsAHE4O
  wXZrwTLhQzAuMQEbABxODgCFxiTnMXNfq+F//BsADicHG4AJjSUbAEbDIwMAAISnSHhMH7uz/ADAXmkAAIGeIuoEAIeTAwCH
  kwMAh5MDAIeTA4S8Zx97vMdj7ADgAKUEvGeFtRO49/4AAAAfNiQ0jph2g0EAGwCHkwMAHzdPK4zA7ONHABsADicHAB9G6rzT
  o78lnwAbAJW6CgAfMLKvia/to7YAGwAcTg4AHwJQyO/nlLBO6gMADicHAJW6CgAcTg4bABxODgDg4IX5Go9ClJH0qcKq4EFu
  QXYAYUFkQWHggina2uGDy1wzivvAGwDA4eQeAJzmNhdlBkVmaXJzdBsAHE4O
  """

test "a value wavers around a reading that an earlier version saved, if its details are the same" {
  (detail, outcome) = each((0, "0.1: unproven, needs 2, 1m"), (1, "0.2: unproven, needs 2, 0m+"))
  var tower = Tower.from_memory(earlier_memory, config_with([noisy + detailed]), count: 5)
  tower.pass(1m)
  tower.write("a", "\"v\":0.2,\"d\":{detail}")
  tower.restart()
  expect tower.summary() == outcome
}
