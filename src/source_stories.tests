// Plays generated stories on a source, and compares what it says with what really happened.
import ./bench { Bench }

type Seconds = Int where 1 <= it <= 400

type Step =
  | measure(Seconds)  // The instrument gives a value that it never has before.
  | resave(Seconds)   // Its program saves the old value with a new count and date.
  | redate(Seconds)   // The same, but with the old count.
  | pause(Seconds)

test "the age is the truth, only a real freeze is called one, and a good source gets back" (
  steps: List<Step>,
) {
  var bench = Bench.new()
  bench.write([1, 2, 3, 4])
  var value = 4, measured = bench.time, counted = bench.time, good_in_a_row = 3

  for step in steps {
    was_trusted = bench.fault() is none
    before = bench.fault()
    match step {
      :measure(seconds) => {
        value += 1
        bench.write([value], 1s * seconds)
        measured = bench.time
      }
      :resave(seconds) => bench.write([value], 1s * seconds)
      :redate(seconds) => {
        bench.count -= 1
        bench.write([value], 1s * seconds)
      }
      :pause(seconds) => bench.wait(1s * seconds)
    }

    if step is :measure(_) | :resave(_) {
      counted = bench.time
      good_in_a_row += 1
    }

    expect bench.age() == bench.time - measured
    if bench.fault() is none {
      expect bench.time - counted <= 10m and counted - measured <= 10m
      expect was_trusted or good_in_a_row >= 3
    } else if bench.fault() != before {
      if bench.fault() is some(:frozen(_)) { expect bench.time - measured > 10m }
      good_in_a_row = 0
    }
  }

  for _ in 0..20 {
    value += 1
    bench.write([value])
  }

  expect bench.fault() is none and bench.source.rhythm.beat() == 1m
}

type Span = Int where 3 <= it <= 60

test "a source that has never repeated itself can't pass off a replayed value as new" (
  lap: Span,
  since: Span,
) {
  var bench = Bench.new()
  for minute in 1..=lap + since {
    bench.write([minute])
    expect bench.reading().is_dated == (minute > 1)
  }

  // A repeat that breaks before it's a loop counts as chance, so the source has then repeated
  // itself.
  laps = if lap < 6 { 1 } else { 3 }
  for step in 0..laps * lap {
    minute = 1 + step % lap
    bench.write([minute])
    expect bench.reading().measured == 1m * minute or not bench.reading().is_dated
  }
}
