// Some limits that README.md gives. The owner has accepted them, so a change to one should be
// meant.
import ./tower { Tower, config_with }

fn watching(settings: [Str], tolerance: Int? = none) -> Tower {
  Tower.new(config_with(settings, tolerance, calm: 1h))
}

test "a new probe that goes back to an earlier value is unproven for as long as it stays there" {
  var tower = watching([""])
  tower.give([18.0, 19.0, 20.0] + [18.0; 18])
  expect tower.summary() == "18: unproven, needs 1, 20m+"
  expect tower.source().remarks.last() == "needs 1 good update with new values"
  tower.give([21.0])
  expect tower.summary() == "21: live, 0m"
}

test "after a freeze, values that it has had before can bring a source back" {
  (climb, needed) =
    each<(List<F64>, Int)>(([4.0, 2.0, 4.0, 3.0, 4.0, 2.0, 4.0], 0), ([1.0, 2.0, 3.0, 4.0], 1))
  var tower = watching([""])
  tower.give(climb + [4.0; 61])
  expect tower.source().fault == "frozen"
  tower.give([0.0, 4.0, 0.0])
  expect tower.source().updates_needed == needed
}

test "two sources that are stuck together don't give way to a third" {
  var tower = watching(["", "", ""], tolerance: 10)
  for value in [3.0, 2.0, 1.0, 0.0] { tower.give_each([value; 3]) }
  for minute in 4..=20 {
    tower.give_each([0.0, 0.0, F64(30 + minute)])
    expect tower.quantity().sources.all(source => source.is_trusted)
    expect tower.shown() == "0 from a; c disagrees"
  }
}

test "a file can't be used with null for a detail, or NaN in a field that nothing reads" {
  var tower = watching([`"details":["d"],`])
  tower.give([1.0, 2.0, 3.0, 4.0], detail: 1)
  for (fields, summary, remark) in [
    (`"v":5,"d":null`, "4: live, 1m", "can't use a: it has no d"),
    (`"v":6,"d":1,"other":NaN`, "4: live, 2m", "can't use a: it isn't valid JSON"),
  ] {
    tower.give_fields(fields)
    expect tower.summary() == summary and tower.source().remarks == [remark]
  }

  tower.give([7.0], detail: 1)
  expect tower.summary() == "7: live, 0m+"
}

test "a text stays the reading when its quantity is given a unit, until a number comes" {
  var tower = watching([""])
  tower.give([1.0, 2.0, 3.0, 4.0])
  for minute in 4..=11 {
    tower.give_fields(`"v":"ERR"`)
    if minute == 4 {
      tower.config = tower.config.replace(`"sources"`, `"unit":"km/h","sources"`)
      tower.restart()
    }

    expect if minute == 6 { tower.summary() == "ERR: live, 2m" }
    expect if minute == 8 { tower.summary() == "ERR: silent, needs 3, 4m" }
  }

  tower.give([5.0])
  expect tower.summary() == "5: silent, needs 3, 0m+"
}
