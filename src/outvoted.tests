// When an outvoted source may come back, as a reader of the report sees it.
import random
import ./report { SourceReport }
import ./tower { Tower, compared }

// Returns a value near `level` that no source has written yet.
fn Tower.near(self, level: F64) -> F64 { level + F64(@count + 1) / 1000.0 }

fn Tower.waver(edit self, levels: [F64]) {
  for _ in 0..10 { @give_each(levels.map(level => some(@near(level)))) }
}

// Returns sources of which the first wavers near 111, and is outvoted by the rest, near 11.
fn outvoted(count: Size = 3) -> Tower {
  var tower = Tower.new(compared(count, calm: 2h))
  tower.waver([111.0, 11.0, 11.0, 11.0][..count])
  expect tower.source().fault == "outvoted"
  tower
}

test "an outvoted source stays out after a long stop or a reboot, until it agrees" {
  var tower = outvoted()
  (stop, has_rebooted) = each((30m, false), (30m, true), (1m, true))
  tower.pass(stop)
  if has_rebooted { tower.reboot() }
  tower.write_each([tower.near(111.0), 11.0, 11.0])
  tower.restart()
  for minute in 1..=20 {
    tower.give_each([tower.near(111.0), 11.0, 11.0])
    expect tower.source().updates_needed == 3
    expect if minute >= 3 { tower.quantity().is_live and tower.quantity().source == "b" }
  }

  expect tower.source().remarks[1..] == [
    "it was outvoted, so it earns nothing while two others agree and none agrees with it",
    "needs 3 good updates",
  ]

  for (speed, shown) in [(12.0, "b"), (13.0, "b"), (12.5, "a")] {
    tower.give_each([speed, 11.0, 11.0])
    expect tower.quantity().is_live and tower.quantity().source == shown
  }
}

test "nor does it get back when a power cut restarts every counter" {
  var tower = outvoted()
  tower.pass(30m)
  if each(false, true) { tower.reboot() }
  tower.restart_counters()
  tower.restart()
  for minute in 0..20 {
    tower.give_each([tower.near(111.0)])
    expect tower.source().updates_needed == 3
    tower.write_each([none, tower.near(11.0), tower.near(11.0)])
    tower.look()
    expect if minute < 3 {
      tower.source(1).fault == "counter_back" and not tower.quantity().is_live
    } else {
      tower.quantity().is_live and tower.quantity().source == "b"
    }
  }
}

test "peers that never return can't keep it out" {
  var tower = outvoted()
  tower.pass(30m)
  tower.write_each([tower.near(111.0)])
  tower.restart()
  for update in 1..=3 {
    tower.give_each([tower.near(111.0)])
    expect tower.source().updates_needed == 3 - update
  }

  expect tower.quantity().is_live and tower.quantity().source == "a"
}

test "a stop that's only too long for its peers earns it nothing, if they've written since" {
  var tower = outvoted()
  tower.config = tower.config.replace(`"file":"b"`, `"file":"b","max_silence":"90s"`)
  for _ in 0..4 {
    tower.pass(2m)
    tower.write_each([tower.near(111.0), 11.0, 11.0])
    tower.restart()
    expect tower.source(1).fault == "silent" and tower.source().updates_needed == 3
  }
}

test "two outvoted sources don't let each other back after a stop" {
  var tower = outvoted(4)
  tower.waver([111.0, 11.0, 11.0, 211.0])
  expect tower.source(0).fault == "outvoted" and tower.source(3).fault == "outvoted"
  tower.pass(30m)
  tower.restart()
  for _ in 0..10 {
    tower.give_each([tower.near(111.0), 11.0, 11.0, tower.near(111.0)])
    expect tower.source(0).updates_needed == 3 and tower.source(3).updates_needed == 3
  }
}

test "nor does a new config let it back" {
  var tower = outvoted()
  changed = each(`"name":"z"`, `"name":"a","clock_slack":"1m"`, `"name":"a","details":["d"]`)
  tower.config = tower.config.replace(`"name":"a"`, changed)
  tower.pass(30m)
  tower.restart()
  for _ in 0..10 {
    tower.give_each([tower.near(111.0), 11.0, 11.0])
    expect tower.source().updates_needed == 3
  }
}

test "once it's trusted again, two steady peers don't keep it out" {
  var tower = outvoted()
  tower.waver([11.0, 11.0, 11.0])
  tower.reboot()
  tower.restart()
  for _ in 0..3 { tower.give_each([tower.near(111.0), 11.0, 11.0]) }
  expect tower.source().is_trusted
}

fn SourceReport.is_peer(self) -> Bool {
  patience = min((@rhythm_seconds else 10m) * 3 + 1s, 10m)
  @last_update_seconds is some(since)
    and since <= patience
    and (@fault else "trusted") is "trusted" | "silent" | "rebooted" | "counter_back" | "unproven"
}

fn SourceReport.agrees_with(self, other: SourceReport) -> Bool {
  @reading?.value.float() is some(a)
    and other.reading?.value.float() is some(b)
    and (a - b).abs() <= 10.0
}

// Plays a drawn story, and returns how many looks found an outvoted source's peers against it.
fn play(seed: Int, count: Size) -> Int {
  var tower = outvoted(count), rng = random.new(seed), outcasts = Set<Text>(), opposed = 0
  for _ in 0..15 {
    levels = List.filled_by(count, index => {
      if (index == 0) == (rng.below(6) > 0) { 111.0 } else { 11.0 }
    })

    habits = List.filled_by(count, _ => rng.below(6))
    for _ in 0..=rng.below(5) {
      before = tower.quantity().sources
      for source in before {
        if source.fault == "outvoted" { outcasts.add(source.name) }
        if source.is_trusted { outcasts.swap_remove(source.name) }
      }

      values = List.filled_by<F64?>(count, index => match habits[index] {
        0 => none
        1 | 2 => levels[index]
        else => tower.near(levels[index])
      })

      if rng.below(5) > 0 {
        tower.give_each(values)
      } else {
        tower.pass([10s, 2m, 4m, 30m][rng.below(4)])
        if rng.below(2) == 0 { tower.reboot() }
        if rng.below(2) == 0 { tower.restart_counters() }
        tower.write_each(values)
        tower.restart()
      }

      after = tower.quantity().sources
      peers = after.filter(each => each.is_peer() and not outcasts.has(each.name))
      two_agree = peers.any(one => peers.count(other => other.agrees_with(one)) >= 2)
      for index, source in after {
        friends = peers + after.filter(each => each.is_trusted and each.name != source.name)
        if outcasts.has(source.name)
            and two_agree
            and not friends.any(each => each.agrees_with(source)) {
          expect not source.is_trusted and source.updates_needed >= before[index].updates_needed
          opposed += 1
        }
      }
    }
  }

  opposed
}

test "whatever stops and reboots come, it earns nothing while its peers are against it" (
  seed: Int,
) {
  for count in 3..=4 { _ = play(seed, count) }
}

test "the drawn stories often have its peers against it" {
  expect List.filled_by(20, seed => play(seed, 3)).count(looks => looks >= 5) >= 10
}
