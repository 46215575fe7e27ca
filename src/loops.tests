// Which loops are caught, and for how long, as a reader of the report sees it.
import random
import ./tower { Tower, config_with }

const the_loop: List<F64> = [11.0, 17.0, 13.0, 19.0, 15.0]

fn lone_source(settings: Str = "", calm: Str = "1h") -> Tower {
  Tower.new(config_with([settings]).replace("630s", calm))
}

test "a loop with uneven steps is caught as its third lap ends, and stays out until it's left" {
  var tower = lone_source(), rng = random.new(each(0..3))
  slowing = [1, 2, 3].flat_map(minutes => the_loop.flat_map(value => List.filled(minutes, value)))
  tower.give(slowing[..=26])
  expect tower.summary() == "19: live, 2m"
  tower.give(slowing[27..=27])
  expect tower.summary() == "15: looping, needs 3, 23m+"
  expect tower.source().remarks[0]
    == "it replayed 10 changes in a row, with values first seen 23m00s earlier"

  tower.give(slowing[28..])
  for step in 0..100 {
    for _ in 0..=rng.below(2) {
      if rng.below(10) == 0 { tower.restart() }
      tower.give([the_loop[step % 5]])
      expect tower.source().fault == "looping" and not tower.quantity().is_live
    }
  }

  tower.give([30.0, 31.0])
  expect tower.summary() == "31: looping, needs 1, 0m"
  tower.give([32.0])
  expect tower.summary() == "32: live, 0m"
}

test "two values in turn at an uneven pace are no loop, and nor is a daily rise and fall" {
  (lap, changes, first_stay, calm) = each<(List<F64>, Int, Int, Str)>(
    ([41.0, 42.0], 40, 1, "1h"),
    ([20.0, 21.0, 22.0, 23.0, 24.0, 23.0, 22.0, 21.0], 32, 170, "4h"),
  )
  var tower = lone_source(calm: calm), minute = 0
  for step in 0..changes {
    for _ in 0..first_stay + step {
      tower.give([lap[step % lap.size]])
      expect tower.quantity().is_live == (minute >= 3)
      minute += 1
    }
  }
}
