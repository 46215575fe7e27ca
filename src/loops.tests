// Which loops are caught, and for how long, as a reader of the report sees it.
import random
import ./tower { Tower, config_with }

const the_loop: List<F64> = [11.0, 17.0, 13.0, 19.0, 15.0]

fn lone_source(settings: Str = "", calm: Duration = 1h) -> Tower {
  Tower.new(config_with([settings], calm: calm))
}

test "a loop with uneven steps is caught as its third lap ends, and stays out until it's left" {
  var tower = lone_source(), rng = random.new(each(0..3))
  slowing = [1, 2, 3].flat_map(minutes => the_loop.flat_map(value => List.filled(minutes, value)))
  tower.give(slowing[..=26])
  expect tower.summary() == "19: live, 2m"
  tower.give(slowing[27..=27])
  expect tower.summary() == "15: looping, needs 3, 23m+"
  expect tower.source().remarks[0]
    == "it replayed 10 changes in a row, with values first seen 23m00s earlier"

  tower.give(slowing[28..])
  for step in 0..100 {
    for _ in 0..=rng.below(2) {
      if rng.below(10) == 0 { tower.restart() }
      tower.give([the_loop[step % 5]])
      expect tower.source().fault == "looping" and not tower.quantity().is_live
    }
  }

  tower.give([30.0, 31.0])
  expect tower.summary() == "31: looping, needs 1, 0m"
  tower.give([32.0])
  expect tower.summary() == "32: live, 0m"
}

test "two values in turn at an uneven pace are no loop, and nor is a daily rise and fall" {
  (lap, changes, first_stay, calm) = each<(List<F64>, Int, Int, Duration)>(
    ([41.0, 42.0], 40, 1, 1h),
    ([20.0, 21.0, 22.0, 23.0, 24.0, 23.0, 22.0, 21.0], 32, 170, 4h),
  )
  var tower = lone_source(calm: calm), minute = 0
  for step in 0..changes {
    for _ in 0..first_stay + step {
      tower.give([lap[step % lap.size]])
      expect tower.quantity().is_live == (minute >= 3)
      minute += 1
    }
  }
}

test "touching its file doesn't make a caught loop live, however few values it has" {
  (size, caught_at, summary) =
    each((5, 10, "17: looping, needs 3, 25m+"), (3, 8, "13: looping, needs 3, 24m+"))
  var tower = Tower.new(config_with([""], calm: 1h, has_counter: false))
  for minute in 0..=40 {
    is_touched = minute is 21 | 24
    if is_touched { tower.touch("a") }
    expect if minute > caught_at { not tower.quantity().is_live }
    tower.watch_for(if is_touched { 30s } else { 1m })
    tower.write("a", "\"v\":{the_loop[minute % size]}")
    tower.look()
    expect (tower.source().fault == "looping") == (minute >= caught_at)
    expect if minute == 26 { tower.summary() == summary }
  }
}

test "nor do error codes between its steps" {
  (size, caught_at) = each((5, 10), (3, 8))
  var tower = lone_source(`"min":0,`), steps = 0
  for minute in 0..=50 {
    if minute is 16 | 19 | 24 | 32 {
      tower.give([-999.0])
      expect tower.source().fault == "out_of_range"
    } else {
      tower.give([the_loop[steps % size]])
      steps += 1
      expect (tower.source().fault == "looping") == (minute >= caught_at)
    }

    expect if minute >= caught_at { not tower.quantity().is_live }
  }
}

// A logger that replays a lap at no steady pace, while its file and the watcher are disturbed.
data Logger { tower: Tower, rng: random.Rng, lap: List<F64>, steps: Int = 0 }

// Its lap has `count` different values, of which some may come twice.
fn Logger.new(seed: Int, count: Int) -> Logger {
  var rng = random.new(seed), lap = List.filled_by(count, index => F64(10 + index))
  for _ in 0..rng.below(3) {
    (at, value) = (1 + rng.below(lap.size - 1), F64(10 + rng.below(count)))
    if lap[at - 1] != value and lap[at] != value { lap.insert(at, value) }
  }

  settings = `"min":0,` + ["", `"noise":1,`][rng.below(2)]
  tower = Tower.new(config_with([settings], calm: 1h, has_counter: rng.below(2) == 0))
  Logger { tower, rng, lap }
}

fn Logger.due(self) -> F64 { @lap[@steps % @lap.size] }

fn Logger.given(self) -> F64 { @lap[(@steps - 1) % @lap.size] }

fn Logger.step(edit self) {
  @tower.give([@due()])
  @steps += 1
}

// Does something between two steps that leaves their order as it is.
fn Logger.dawdle(edit self) {
  match @rng.below(6) {
    0 | 1 => @tower.give([@given()])
    2 => @tower.give([-999.0])
    3 => @tower.touch("a")
    4 => @tower.restart()
    else => {
      @tower.pass([10s, 20m][@rng.below(2)])
      if @rng.below(2) == 0 { @tower.reboot() }
      @tower.restart()
    }
  }
}

test "a lap of five values or more is a loop by its third time, whatever comes between its steps" (
  seed: Int,
) {
  var logger = Logger.new(seed, 5 + seed.floor_mod(4))
  logger.tower.give(List.filled_by(logger.rng.below(5), index => F64(50 + 5 * index)))
  for step in 1..=5 * logger.lap.size {
    logger.step()
    expect if step >= 3 * logger.lap.size { logger.tower.source().fault == "looping" }
    for _ in 0..logger.rng.below(3) { logger.dawdle() }
  }
}

test "four values or fewer are no loop in any order, if their pace never repeats" (seed: Int) {
  var logger = Logger.new(seed, 2 + seed.floor_mod(3))
  for minutes in 1..=4 * logger.lap.size {
    logger.tower.give(List.filled(minutes, logger.due()))
    logger.steps += 1
    expect logger.tower.source().fault != "looping"
  }
}

test "the three laps have to come within 24 hours" {
  (last_stay, fault) = each<(Int, Text?)>((1349, "looping"), (1350, none))
  var tower = lone_source(calm: 48h)
  for step in 0..14 {
    tower.give(List.filled(if step < 13 { 1 + step } else { last_stay }, the_loop[step % 5]))
  }

  tower.give([15.0])
  expect tower.source().fault == fault
}

// Plays it at an even pace until it's caught, perhaps after an earlier spell that ended.
fn Logger.get_caught(edit self) {
  if @rng.below(2) == 0 {
    for _ in 0..@lap.size + @rng.below(3 * @lap.size) { @step() }
    @tower.give([50.0, 55.0, 60.0, 65.0])
    @steps += @rng.below(@lap.size)
  }

  while @tower.source().fault != "looping" {
    expect @steps < 200
    @step()
  }
}

// Takes some steps that the watcher can't see.
fn Logger.step_unseen(edit self) {
  missed = 1 + @rng.below(2 * @lap.size)
  @tower.pass(1m * missed)
  @steps += missed
  @tower.restart()
}

test "a caught loop earns nothing and only grows older while it keeps its order" (seed: Int) {
  var logger = Logger.new(seed, 2 + seed.floor_mod(5))
  logger.get_caught()
  caught = logger.tower.clocks.wall
  for _ in 0..8 * logger.lap.size {
    for _ in 0..logger.rng.below(3) {
      logger.dawdle()
      expect logger.tower.source().updates_needed == 3
    }

    if logger.rng.below(6) == 0 { logger.step_unseen() }
    logger.step()
    source = logger.tower.source()
    expect source.updates_needed == 3 and not logger.tower.quantity().is_live
    expect source.reading is some(reading)
      and reading.measured_at <= caught
      and reading.may_be_older
  }
}

test "a skipped step doesn't end a loop, if a whole lap comes before the next" (seed: Int) {
  var logger = Logger.new(seed, 3 + seed.floor_mod(2))
  while logger.tower.source().fault != "looping" { logger.step() }
  for _ in 0..6 {
    logger.steps += 1
    for _ in 0..3 * logger.lap.size {
      logger.step()
      logger.tower.give(List.filled(logger.rng.below(3), logger.given()))
      expect logger.tower.source().updates_needed == 3
    }
  }
}

test "a coarse instrument that has looped gets back, though it only wavers among the same values" (
  seed: Int,
) {
  var tower = lone_source(), rng = random.new(seed)
  wavering = List.filled_by(300, _ => F64(41 + rng.below(3)))
  tower.give(wavering[..60])
  for minute in 0..240 {
    if tower.source().fault != "looping" { tower.give([wavering[minute % 60]]) }
  }

  expect tower.source().fault == "looping"
  for value in wavering[60..] {
    if not tower.quantity().is_live { tower.give([value]) }
  }

  expect tower.quantity().is_live
}

test "a loop is over once it has been left, so two of its values in order are only suspected" {
  var tower = lone_source()
  tower.give(the_loop + the_loop + [11.0, 30.0, 31.0, 32.0, 11.0, 17.0])
  expect tower.summary() == "17: live, 0m+"
}

test "a caught loop that's broken by another value is taken up again where it lands" {
  var tower = lone_source()
  tower.give(the_loop + the_loop + [11.0])
  expect tower.source().fault == "looping"
  for value in [30.0, 13.0] {
    tower.give([value])
    expect tower.source().updates_needed == 2
  }

  tower.give([19.0])
  expect tower.summary() == "19: looping, needs 3, 10m+"
}

// A memory from before laps were kept. Its source has just been caught on 11, 17 and 13.
const earlier_memory = """
  gnMc3WmhBN8wOl7J3rLyRHdpbmTgoQc1A98wFzIHR9BJPrap/RsAvy8gQWGKNgNYGy8nZ1EeocnIrstj7BnybfeGAAByXYRq
  xXlej7KuAoJEFK1ChsYNj0KUkcKqd973/uAJwXZrwTLhQjEzQB4AP8hIF2UGH8jweGvX4CtxgjOK2uEeAD/ISBdlBhsAvy8g
  AYVhGpSRTZph5vf+GwCVugrBdmvBMuFCMTMA4B/I8Hhr1+ArcRsAlboKGwC/LyAAicYk5zG7NFU+c1+VhtiMq+F//BsADicH
  GwCkk9bg4BsARsMj4OADAACEp0h4TB+7s/wBwr7sBhsAKnUVAAOBniLqCACHkwMAh5MDAIeTAwCHkwMAh5MDAIeTAwCHkwMA
  h5MDhLxnH3u8x2PsAAAAqQS8Z4W1E7j3/gAbAIeTAwAf6R8A+LoB8ZcAGwAOJwcAHw2WEHSRH6F+ABsAlboKAB/I8Hhr1+Ar
  cQAbAIeTAwAf6R8A+LoB8ZcAGwAOJwcAHw2WEHSRH6F+ABsAlboKAB/I8Hhr1+ArcQAbAIeTAwAf6R8A+LoB8ZcAGwAOJwcA
  Hw2WEHSRH6F+ABsAlboKAB/I8Hhr1+ArceoDALEIGQA4nBwAvy8gGwC/LyAA4OCG+RqDLI9ClJH0qcKq4ABBbkF2AGBBYeCC
  Kdra4YPLXDOK+8AbAGPD9h4AP8hIF2UGRWZpcnN0GwC/LyA=
  """

test "a loop that an earlier version caught stays caught at another pace" {
  var tower = Tower.from_memory(earlier_memory, lone_source().config, count: 9)
  tower.restart()
  for minutes in 2..10 {
    tower.give(List.filled(minutes, the_loop[(minutes - 2) % 3]))
    expect tower.source().fault == "looping" and tower.source().updates_needed == 3
  }
}
