// When a trusted source that stands still gives way to a spare, as a reader of the report sees it.
// Where a title names them, a is the mast and b is the roof.
import random
import ./bench { usual_rules }
import ./model { Judge, Panel }
import ./sample { Value }
import ./source { Source }
import ./timeline { Instant }
import ./tower { Tower, compared, config_with, names }

// Returns sources of which the first `count` have all given these values.
fn agreeing_on(values: [F64], config: Str = compared(), count: Size = 2) -> Tower {
  var tower = Tower.new(config)
  for value in values { tower.give_each(List.filled<F64?>(count, value)) }
  tower
}

// Returns sources with a calm period of 20m, which have all read 26 to 30 in minutes 1 to 5.
fn settled(count: Size = 2) -> Tower {
  agreeing_on([26.0, 27.0, 28.0, 29.0, 30.0], compared(count, calm: 20m), count)
}

// Puts in another instrument, which has no record and no file yet.
fn Tower.replace_source(edit self, index: Size) {
  _ = @files.swap_remove(names[index])
  @station.quantities[0].instruments[index].source =
    Source.new(usual_rules(), @station.timeline.instant)
}

// Has the mast and the roof write their values for each minute from 6 to `last`.
fn played(last: Int, mast: fn(Int) -> Int, roof: fn(Int) -> Int) -> Tower {
  var tower = settled()
  for minute in 6..=last { tower.give_each([F64(mast(minute)), F64(roof(minute))]) }
  tower
}

fn from_a(value: Int) -> Text { "{value} from a; b disagrees" }

fn from_b(value: Int) -> Text { "{value} from b; a has stood still; a disagrees" }

test "a mast that drops to zero gives way, and is trusted until its calm period ends" {
  last = each(6..=27)
  tower = played(last, _ => 0, minute => 25 + minute)
  expect tower.shown() == match last {
    6..=9 => from_a(0)
    10..=26 => from_b(25 + last)
    else => "52 from b; a is distrusted"
  }

  mast = tower.quantity().sources[0]
  expect if last <= 26 {
    mast.is_trusted and mast.updates_needed == 0
  } else {
    mast.fault == "frozen"
  }
}

test "a mast that jumps and sticks gives way to a roof that falls through its earlier values" {
  expect played(9, _ => 45, minute => 35 - minute).shown() == from_a(45)
  expect played(10, _ => 45, minute => 35 - minute).shown() == from_b(25)
}

test "one twitch only puts a stuck mast back in front until it has stood still again" {
  last = each(12..=16)
  tower = played(last, minute => if minute < 12 { 0 } else { 1 }, minute => 25 + minute)
  expect tower.shown() == if last < 16 { from_a(1) } else { from_b(41) }
}

test "a mast that drops doesn't give way to a roof that's steady too" {
  expect played(20, _ => 0, _ => 30).shown() == from_a(0)
}

test "a mast that drops gives way at the roof's third change, however slowly they come" {
  last = each(6..=14)
  tower = played(last, _ => 0, minute => max(30, 26 + minute / 2))
  expect tower.shown() == if last < 14 { from_a(0) } else { from_b(33) }
}

test "a steady mast doesn't give way to a moving roof that agrees with it" {
  var tower = settled()
  for minute in 6..=20 { tower.give_each([0.0, F64(30 + minute) / 10.0]) }
  expect tower.shown() == "0 from a"
}

test "a new spare's first reading isn't one of its three changes" {
  var tower = settled(3)
  tower.give_each([0.0, 30.0, none])
  tower.replace_source(2)
  for hut in [31.0, 32.0, 33.0, 33.0] { tower.give_each([0.0, 30.0, hut]) }
  expect tower.shown() == "0 from a; b disagrees; c disagrees"
  tower.give_each([0.0, 30.0, 34.0])
  expect tower.shown() == from_b(30)
}

test "a new spare needs three changes against a mast that nothing has agreed with" {
  var tower = played(10, _ => 0, _ => 30)
  tower.replace_source(1)
  for roof in [31.0, 32.0, 33.0, 33.0] { tower.give_each([0.0, roof]) }
  expect tower.shown() == from_a(0)
  tower.give_each([0.0, 34.0])
  expect tower.shown() == from_b(34)
}

test "a mast whose values still waver isn't displaced by a single spare" {
  expect played(20, minute => minute / 2 % 2, minute => 25 + minute).shown() == from_a(0)
}

test "giving way leaves a source as it would be with no spare" (stuck_at: u8) {
  var paired = settled(2), alone = settled(1)
  for minute in 6..=30 {
    paired.give_each([F64(stuck_at), F64(300 + minute)])
    alone.give_each([F64(stuck_at)])
    expect minute < 10 or paired.quantity().source == "b"
    expect paired.quantity().sources[0] == alone.quantity().sources[0]
  }
}

test "a steady mast doesn't give way to a roof that's just the tolerance away" {
  var tower = settled()
  for minute in 6..=13 {
    tower.give_each([6.1, if minute % 2 == 0 { 16.0 } else { 16.1 }])
  }

  expect tower.shown() == "6.1 from a"
}

test "a steady source doesn't give way to a new or late spare until that has changed three times" {
  var tower = Tower.new(compared(each(1, 2)))
  tower.give([37.0, 38.0, 39.0, 40.0, 40.0])
  if tower.config != compared() {
    tower.config = compared()
    tower.restart()
  }

  for minute in 5..=22 {
    tower.give_each([40.0, F64(max(minute - 20, 0))])
    expect tower.shown() == if minute < 8 { "40 from a" } else { "40 from a; b disagrees" }
  }

  tower.give_each([40.0, 3.0])
  expect tower.shown() == from_b(3)
}

test "a spare's first sample isn't even the one change that's enough after an agreement" {
  var tower = agreeing_on([37.0, 38.0, 39.0, 40.0], compared(3))
  for minute in 4..=20 {
    tower.give_each([40.0, none, 0.0])
    expect tower.shown() == if minute < 7 { "40 from a" } else { "40 from a; c disagrees" }
  }
}

test "a spare's first reading is a change if it follows a sample that was out of range" {
  (first, shown) = each((-999.0, from_b(2)), (0.0, "40 from a; b disagrees"))
  var tower = Tower.new(config_with(["", `"min":0,`], tolerance: 10, calm: 1h))
  tower.give([37.0, 38.0, 39.0, 40.0, 40.0])
  for spare in [first, 0.0, 1.0, 2.0] { tower.give_each([40.0, spare]) }
  expect tower.shown() == shown
}

test "one change isn't enough if both moved apart in the same write" {
  (a, b) = (`"file":"a","value":"v"`, `"file":"b","value":"v"`)
  config = compared().replace(a, `"file":"f","value":"a"`).replace(b, `"file":"f","value":"b"`)
  var tower = Tower.new(config)
  for minute in 0..=20 {
    (ours, theirs) = match minute {
      0..=3 => (17 + minute, 17 + minute)
      4 => (28, 15)
      else => (28, 14)
    }

    tower.watch_for_a_minute()
    tower.write("f", "\"a\":{ours},\"b\":{theirs}")
    tower.look()
    expect if minute >= 4 { tower.shown() == "28 from a; b disagrees" }
  }
}

test "nor is it for a second source, behind one that gives way" {
  var tower = Tower.new(compared(3))
  for value in 17..=20 { tower.give_each([90.0, F64(value), F64(value)]) }
  for c in [15.0, 14.0, 14.0, 14.0, 14.0, 14.0] { tower.give_each([90.0, 28.0, c]) }
  expect tower.shown() == "28 from b; a has stood still; a disagrees; c disagrees"
}

// Has both write these values for minutes 10 to 20. The watcher is stopped for the first five.
fn Tower.stop_and_go_on(edit self, a: F64, b: F64, has_rebooted: Bool) {
  for _ in 10..=15 {
    @pass(1m)
    @write_each([a, b])
  }

  if has_rebooted { @reboot() }
  @restart()
  for _ in 16..=20 { @give_each([a, b]) }
}

test "a stop or a reboot doesn't make one change enough" {
  var tower = agreeing_on([1.0, 2.0, 3.0, 4.0])
  for minute in 4..=9 {
    tower.give_each([50.0, if minute == 4 { 4.0 } else { 3.0 }])
  }

  expect tower.shown() == "50 from a; b disagrees"
  tower.stop_and_go_on(50.0, 3.0, has_rebooted: each(false, true))
  expect tower.shown() == "50 from a; b disagrees"
}

test "nor does it make one change too few" {
  var tower = agreeing_on([17.0, 18.0, 19.0, 20.0, 20.0, 20.0])
  for _ in 6..=9 { tower.give_each([20.0, 40.0]) }
  expect tower.shown() == from_b(40)
  tower.stop_and_go_on(20.0, 40.0, has_rebooted: each(false, true))
  expect tower.shown() == from_b(40)
}

test "sources that weren't being compared haven't agreed" {
  var tower = agreeing_on([17.0, 18.0, 19.0, 20.0], config_with(["", ""], calm: 1h))
  for _ in 0..5 { tower.give_each([20.0, 40.0]) }
  tower.config = compared()
  tower.restart()
  expect tower.shown() == "20 from a; b disagrees"
}

test "an agreement doesn't pass to a reading that new settings bring in, or come back after it" {
  limited = config_with([`"max":90,`, ""], tolerance: 10, calm: 1h)
  var tower = agreeing_on([17.0, 18.0, 19.0, 20.0], limited)
  tower.give_each([99.0, 40.0])
  value = each(99, 20)
  tower.pass(1m)
  tower.write("a", "\"v\":{value}")
  tower.config = compared()
  tower.restart()
  for _ in 0..6 { tower.give_each([F64(value), 41.0]) }
  expect tower.shown() == "{value} from a; b disagrees"
}

// A memory from before agreement was kept, in which 28 had wrongly given way to 14.
const earlier_memory = """
  gnMc3WmhBN8wOl7J3rLyRHdpbmTiAAAAAAAAJECiBzUD3zAXMgdH0Ek+tqn9GwBGwyNBYYo2A1gbLydnUR6hyciuy2PsGfJt
  94YAAHJdhGrFeV6Psq4CgkQUrUKGxg2PQpSRwqp33vf+4BPBdmvBMuFCMjhAHgDGW0wXZQYfGlhogsLH6s+CM4ra4R4AxltM
  F2UGGwBGwyMBhWEalJFNmmHm9/4bAKPhEcF2a8Ey4UIyOAHgHxpYaILCx+rPGwCj4REbAKPhEQCJxiTnMbs0VT5zX5WG2Iyr
  4X/8GwAOJwcbAKST1uDgGwBGwyPg4AMAAISnSHhMH7uz/ADAXmkAAIGeIuoJAIeTAwCHkwMAh5MDAIeTAwCHkwMAh5MDAIeT
  AwCHkwMAh5MDhLxnH3u8x2PsBeAApQS8Z4W1E7j3/gAbAIeTAwAfDZYQdJEfoX4AGwAOJwcAH6JxhF9Oyua2ABsAlboKAB+H
  yif6MP29fAAbABxODgAfnik/1hzfEyYAGwCj4REAHxpYaILCx+rP6gMAlboKABxODgCj4REbAEbDIwDgGwCsHhKG+RqDLI9C
  lJH0qcKq4ABBbkF2AWBBYRsARsMjQWKKNgNYGy8nZ1EeocnIrstj7BnybfeGAAByXYRqxXlej7KuAoJEFK1ChsYNj0KUkcKq
  d973/uAUwXZrwTLhQjE0QB4AxltMF2UGH+kOsymymeP3gjOK2uEeAMZbTBdlBhsARsMjAYVhGpSRTZph5vf+GwAqdRXBdmvB
  MuFCMTQB4B/pDrMpspnj9xsAKnUVGwAqdRUAicYk5zG7NFU+c1+VhtiMq+F//BsADicHGwCkk9bg4BsARsMj4OADAACEp0h4
  TB+7s/wAwF5pAACBniLqCQCHkwMAh5MDAIeTAwCHkwMAh5MDAIeTAwCHkwMAh5MDAIeTA4S8Zx97vMdj7ATgAKYEvGeFtRO4
  9/4AGwCHkwMAHw2WEHSRH6F+ABsADicHAB+icYRfTsrmtgAbAJW6CgAfh8on+jD9vXwAGwAcTg4AH54pP9Yc3xMmABsAo+ER
  AB+W7mgwe8CrBAAbACp1FQAf6Q6zKbKZ4/fqAwAcTg4Ao+ERACp1FRsARsMjAOAbAKPhEYb5GoMsj0KUkfSpwqrgAEFuQXYB
  YEFi4IIp2trhg8tcM4r7wBsA6lb6HgDGW0wXZQZFZmlyc3QbAEbDIw==
  """

test "an earlier version's memory opens, with no agreement and all of a spare's changes" {
  var tower = Tower.from_memory(earlier_memory, compared(), count: 20)
  tower.restart()
  tower.give_each([28.0, 13.0])
  expect tower.shown() == "28 from a; b disagrees"
  tower.give_each([28.0, 12.0])
  expect tower.shown() == from_b(12)
}

test "whenever sources start or stop, one that nothing has agreed with outlasts two changes" (
  seed: Int,
) {
  var tower = Tower.new(compared(3)), rng = random.new(seed)
  starts = [0, rng.below(10), rng.below(10)]
  var levels = [100, 0, 5], changes = [0, 0, 0]
  for minute in 0..30 {
    tower.pass(1m)
    for index in 0..3 {
      if minute < starts[index] or (index > 0 and rng.below(5) == 0) { continue }
      if index == 0 and minute < 4 { levels[0] += 1 }
      if index > 0 and minute > starts[index] and changes[index] < 2 and rng.below(6) == 0 {
        levels[index] += 1
        changes[index] += 1
      }

      tower.write(names[index], "\"v\":{levels[index]}")
    }

    match rng.below(12) {
      0 => tower.restart()
      1 => {
        tower.reboot()
        tower.restart()
      }
      2 => tower.pass(4m)
      else => tower.look()
    }

    expect if tower.source().is_trusted { tower.quantity().source == "a" }
  }
}

type Behavior = steady | climbing | stuck_at(Int) | silent

// Neighboring levels are either far apart, or just the tolerance apart, so that they agree.
fn any_behavior(edit rng: random.Rng) -> Behavior {
  match rng.below(8) {
    0 => :silent
    1 | 2 => :steady
    3 => :stuck_at(10 * rng.below(7))
    4 => :stuck_at(rng.below(7))
    else => :climbing
  }
}

// What one instrument really did.
data Diary {
  value: Int = 30,
  changes: List<Instant> = [2m, 3m, 4m, 5m],
  was_agreed_with: Bool = true,  // at some time since its last change
}

fn Diary.changed(self) -> Instant { @changes.last() else panic("it starts with changes") }

// A plain model of the rule. It asks the real sources nothing, and only runs `tower` to check it.
data Model { tower: Tower, panel: Panel, diaries: List<Diary> }

// The sources start as `settled` leaves them, which is where a new diary begins.
fn Model.new(count: Size) -> Model {
  var tower = Tower.new(compared(count, calm: 20m)), panel = tower.new_panel()
  for value in 26..=30 {
    tower.pass(1m)
    tower.write_each(List.filled<F64?>(count, F64(value)))
    tower.look()
    tower.check_against(edit panel)
  }

  Model { tower, panel, diaries: List.filled(count, Diary {}) }
}

fn Model.now(self) -> Instant { @panel.time }

fn Model.judge(self, index: Size) -> read Judge { @panel.judges[index] }

fn Model.live(self) -> List<Size> {
  List.filled_by<Size>(@diaries.size, index => index).filter(index => @judge(index).is_live())
}

fn Model.is_disputed(self, index: Size) -> Bool {
  others = @live().filter(other => other != index)
  not others.is_empty()
    and others.all(other => (@diaries[other].value - @diaries[index].value).abs() > 10)
}

fn Model.gives_way(self, index: Size) -> Bool {
  diary = @diaries[index]
  needed = if diary.was_agreed_with { 1 } else { 3 }
  @now() - diary.changed() > @judge(index).patience()
    and @is_disputed(index)
    and @live()
      .any(other => @diaries[other].changes.count(time => time > diary.changed()) >= needed)
}

// Writes each file that has a value, looks at them all, and checks what's shown.
fn Model.go_round(edit self, time: Instant, values: [Int?]) {
  @tower.pass(time - @now())
  @tower.write_each(values.map(value => value.map(given => F64(given))))
  @tower.look()
  @tower.check_against(edit @panel)

  for index, edit diary in @diaries {
    if values[index] is some(value) and value != diary.value {
      diary = Diary { value, changes: diary.changes + [time], was_agreed_with: false }
    }
  }

  for index in @live() {
    if @live().size > 1 and not @is_disputed(index) { @diaries[index].was_agreed_with = true }
  }

  wind = @tower.quantity()
  expect wind.is_live == not @live().is_empty()
  if not wind.is_live { return }
  best = @live().first_where(index => not @gives_way(index)) else panic("the last to change stays")
  expect wind.source == names[best]
  expect wind.reading?.value == Value.of(F64(@diaries[best].value))
  expect wind.remarks.filter(remark => remark.ends_with("has stood still"))
    == @live().filter(index => index < best).map(index => "{names[index]} has stood still")
}

// Plays a drawn story, and returns how many of its minutes ended with a source outvoted.
fn play_drawn(seed: Int, count: Size) -> Int {
  var drawn = Model.new(count), rng = random.new(seed), minute = 5, outvoted_minutes = 0
  for _ in 0..12 {
    behaviors = List.filled_by(count, _ => any_behavior(edit rng))
    is_watched = rng.below(3) > 0
    if rng.below(8) == 0 { minute += 11 }  // Everything stops, so all are silent.
    for _ in 0..=rng.below(6) {
      minute += 1
      values = List.filled_by<Int?>(count, index => match behaviors[index] {
        :steady => drawn.diaries[index].value
        :climbing => drawn.diaries[index].value + 1
        :stuck_at(level) => 10 * level
        :silent => none
      })

      // Without a poll just before them, the writes come while the watcher is away.
      time = 1m * minute
      if is_watched { drawn.go_round(time - 1s, [none, none, none]) }
      drawn.go_round(time, values)

      // These polls come just as a usual patience runs out, and just after.
      for delay in [1s, 2s] { drawn.go_round(time + delay, [none, none, none]) }
      if drawn.tower.quantity().sources.any(each => each.fault == "outvoted") {
        outvoted_minutes += 1
      }
    }
  }

  outvoted_minutes
}

test "whatever the instruments do, the first live source that needn't give way is shown" (
  seed: Int,
) {
  expect play_drawn(seed, 2) == 0
  _ = play_drawn(seed, 3)
}

test "the drawn stories often have a source outvoted" {
  expect List.filled_by(40, seed => play_drawn(seed, 3)).count(minutes => minutes > 0) >= 10
}
