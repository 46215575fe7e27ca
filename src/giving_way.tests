// When one change of a spare is enough, through late files, stops, reboots and new configs.
import random
import ./tower { Tower, compared, config_with, names }

// Returns two sources that have both given these values.
fn agreeing_on(values: [F64], config: Str = compared()) -> Tower {
  var tower = Tower.new(config)
  for value in values { tower.give_each([value, value]) }
  tower
}

fn from_b(value: Int) -> Text { "{value} from b; a has stood still; a disagrees" }

test "a steady source doesn't give way to a new or late spare until that has changed three times" {
  var tower = Tower.new(compared(each(1, 2)))
  tower.give([37.0, 38.0, 39.0, 40.0, 40.0])
  if tower.config != compared() {
    tower.config = compared()
    tower.restart()
  }

  for minute in 5..=22 {
    tower.give_each([40.0, F64(max(minute - 20, 0))])
    expect tower.shown() == if minute < 8 { "40 from a" } else { "40 from a; b disagrees" }
  }

  tower.give_each([40.0, 3.0])
  expect tower.shown() == from_b(3)
}

test "a spare's first sample isn't even the one change that's enough after an agreement" {
  var tower = agreeing_on([37.0, 38.0, 39.0, 40.0], compared(3))
  for minute in 4..=20 {
    tower.give_each([40.0, none, 0.0])
    expect tower.shown() == if minute < 7 { "40 from a" } else { "40 from a; c disagrees" }
  }
}

test "a spare's first reading is a change if it follows a sample that was out of range" {
  (first, shown) = each((-999.0, from_b(2)), (0.0, "40 from a; b disagrees"))
  var tower = Tower.new(config_with(["", `"min":0,`], tolerance: 10, calm: 1h))
  tower.give([37.0, 38.0, 39.0, 40.0, 40.0])
  for spare in [first, 0.0, 1.0, 2.0] { tower.give_each([40.0, spare]) }
  expect tower.shown() == shown
}

test "one change isn't enough if both moved apart in the same write" {
  (a, b) = (`"file":"a","value":"v"`, `"file":"b","value":"v"`)
  config = compared().replace(a, `"file":"f","value":"a"`).replace(b, `"file":"f","value":"b"`)
  var tower = Tower.new(config)
  for minute in 0..=20 {
    (ours, theirs) = match minute {
      0..=3 => (17 + minute, 17 + minute)
      4 => (28, 15)
      else => (28, 14)
    }

    tower.watch_for_a_minute()
    tower.write("f", "\"a\":{ours},\"b\":{theirs}")
    tower.look()
    expect if minute >= 4 { tower.shown() == "28 from a; b disagrees" }
  }
}

test "nor is it for a second source, behind one that gives way" {
  var tower = Tower.new(compared(3))
  for value in 17..=20 { tower.give_each([90.0, F64(value), F64(value)]) }
  for c in [15.0, 14.0, 14.0, 14.0, 14.0, 14.0] { tower.give_each([90.0, 28.0, c]) }
  expect tower.shown() == "28 from b; a has stood still; a disagrees; c disagrees"
}

// Has both write these values for minutes 10 to 20. The watcher is stopped for the first five.
fn Tower.stop_and_go_on(edit self, a: F64, b: F64, has_rebooted: Bool) {
  for _ in 10..=15 {
    @pass(1m)
    @write_each([a, b])
  }

  if has_rebooted { @reboot() }
  @restart()
  for _ in 16..=20 { @give_each([a, b]) }
}

test "a stop or a reboot doesn't make one change enough" {
  var tower = agreeing_on([1.0, 2.0, 3.0, 4.0])
  for minute in 4..=9 {
    tower.give_each([50.0, if minute == 4 { 4.0 } else { 3.0 }])
  }

  expect tower.shown() == "50 from a; b disagrees"
  tower.stop_and_go_on(50.0, 3.0, has_rebooted: each(false, true))
  expect tower.shown() == "50 from a; b disagrees"
}

test "nor does it make one change too few" {
  var tower = agreeing_on([17.0, 18.0, 19.0, 20.0, 20.0, 20.0])
  for _ in 6..=9 { tower.give_each([20.0, 40.0]) }
  expect tower.shown() == from_b(40)
  tower.stop_and_go_on(20.0, 40.0, has_rebooted: each(false, true))
  expect tower.shown() == from_b(40)
}

test "sources that weren't being compared haven't agreed" {
  var tower = agreeing_on([17.0, 18.0, 19.0, 20.0], config_with(["", ""], calm: 1h))
  for _ in 0..5 { tower.give_each([20.0, 40.0]) }
  tower.config = compared()
  tower.restart()
  expect tower.shown() == "20 from a; b disagrees"
}

test "an agreement doesn't pass to a reading that new settings bring in, or come back after it" {
  limited = config_with([`"max":90,`, ""], tolerance: 10, calm: 1h)
  var tower = agreeing_on([17.0, 18.0, 19.0, 20.0], limited)
  tower.give_each([99.0, 40.0])
  value = each(99, 20)
  tower.pass(1m)
  tower.write("a", "\"v\":{value}")
  tower.config = compared()
  tower.restart()
  for _ in 0..6 { tower.give_each([F64(value), 41.0]) }
  expect tower.shown() == "{value} from a; b disagrees"
}

// A memory from before agreement was kept, in which 28 had wrongly given way to 14.
const earlier_memory = """
  gnMc3WmhBN8wOl7J3rLyRHdpbmTiAAAAAAAAJECiBzUD3zAXMgdH0Ek+tqn9GwBGwyNBYYo2A1gbLydnUR6hyciuy2PsGfJt
  94YAAHJdhGrFeV6Psq4CgkQUrUKGxg2PQpSRwqp33vf+4BPBdmvBMuFCMjhAHgDGW0wXZQYfGlhogsLH6s+CM4ra4R4AxltM
  F2UGGwBGwyMBhWEalJFNmmHm9/4bAKPhEcF2a8Ey4UIyOAHgHxpYaILCx+rPGwCj4REbAKPhEQCJxiTnMbs0VT5zX5WG2Iyr
  4X/8GwAOJwcbAKST1uDgGwBGwyPg4AMAAISnSHhMH7uz/ADAXmkAAIGeIuoJAIeTAwCHkwMAh5MDAIeTAwCHkwMAh5MDAIeT
  AwCHkwMAh5MDhLxnH3u8x2PsBeAApQS8Z4W1E7j3/gAbAIeTAwAfDZYQdJEfoX4AGwAOJwcAH6JxhF9Oyua2ABsAlboKAB+H
  yif6MP29fAAbABxODgAfnik/1hzfEyYAGwCj4REAHxpYaILCx+rP6gMAlboKABxODgCj4REbAEbDIwDgGwCsHhKG+RqDLI9C
  lJH0qcKq4ABBbkF2AWBBYRsARsMjQWKKNgNYGy8nZ1EeocnIrstj7BnybfeGAAByXYRqxXlej7KuAoJEFK1ChsYNj0KUkcKq
  d973/uAUwXZrwTLhQjE0QB4AxltMF2UGH+kOsymymeP3gjOK2uEeAMZbTBdlBhsARsMjAYVhGpSRTZph5vf+GwAqdRXBdmvB
  MuFCMTQB4B/pDrMpspnj9xsAKnUVGwAqdRUAicYk5zG7NFU+c1+VhtiMq+F//BsADicHGwCkk9bg4BsARsMj4OADAACEp0h4
  TB+7s/wAwF5pAACBniLqCQCHkwMAh5MDAIeTAwCHkwMAh5MDAIeTAwCHkwMAh5MDAIeTA4S8Zx97vMdj7ATgAKYEvGeFtRO4
  9/4AGwCHkwMAHw2WEHSRH6F+ABsADicHAB+icYRfTsrmtgAbAJW6CgAfh8on+jD9vXwAGwAcTg4AH54pP9Yc3xMmABsAo+ER
  AB+W7mgwe8CrBAAbACp1FQAf6Q6zKbKZ4/fqAwAcTg4Ao+ERACp1FRsARsMjAOAbAKPhEYb5GoMsj0KUkfSpwqrgAEFuQXYB
  YEFi4IIp2trhg8tcM4r7wBsA6lb6HgDGW0wXZQZFZmlyc3QbAEbDIw==
  """

test "an earlier version's memory opens, with no agreement and all of a spare's changes" {
  var tower = Tower.from_memory(earlier_memory, compared(), count: 20)
  tower.restart()
  tower.give_each([28.0, 13.0])
  expect tower.shown() == "28 from a; b disagrees"
  tower.give_each([28.0, 12.0])
  expect tower.shown() == from_b(12)
}

test "whenever sources start or stop, one that nothing has agreed with outlasts two changes" (
  seed: Int,
) {
  var tower = Tower.new(compared(3)), rng = random.new(seed)
  starts = [0, rng.below(10), rng.below(10)]
  var levels = [100, 0, 5], changes = [0, 0, 0]
  for minute in 0..30 {
    tower.pass(1m)
    for index in 0..3 {
      if minute < starts[index] or (index > 0 and rng.below(5) == 0) { continue }
      if index == 0 and minute < 4 { levels[0] += 1 }
      if index > 0 and minute > starts[index] and changes[index] < 2 and rng.below(6) == 0 {
        levels[index] += 1
        changes[index] += 1
      }

      tower.write(names[index], "\"v\":{levels[index]}")
    }

    match rng.below(12) {
      0 => tower.restart()
      1 => {
        tower.reboot()
        tower.restart()
      }
      2 => tower.pass(4m)
      else => tower.look()
    }

    expect if tower.source().is_trusted { tower.quantity().source == "a" }
  }
}
