import random

data Feed { history: History = History.new(), last: Int? = none, time: Instant = 0s }

// Adds one update a minute, and returns how many were found to be part of a loop.
fn Feed.loops_in(edit self, values: [Int]) -> Int {
  var found = 0
  for value in values {
    @time += 1m
    if @last == value {
      @history.add_steady()
    } else if @history.add_change(u64(value), @time, @time).likelihood is :looping(_) {
      found += 1
    }

    @last = value
  }

  found
}

fn counting(count: Int) -> List<Int> { List.filled_by(count, index => index) }

// The ways that a healthy but coarse instrument can waver.
type Weather = two_values | three_values | wandering | mostly_steady

fn wavering(weather: Weather, seed: Int, count: Int) -> List<Int> {
  var rng = random.new(seed), level = 10_000, values = List<Int>()
  for _ in 0..count {
    level = match weather {
      :two_values => 41 + rng.below(2)
      :three_values => 41 + rng.below(3)
      :wandering => level + rng.below(3) - 1
      :mostly_steady => if rng.below(5) == 0 { level + rng.below(3) - 1 } else { level }
    }

    values.push(level)
  }

  values
}

test "a loop of any length that's remembered is found at its sixth change" {
  period = each(3, 7, 60, 1440, 2043)
  var feed = Feed {}
  expect feed.loops_in(List.filled_by(period + 5, index => index % period)) == 0
  expect feed.loops_in([(period + 5) % period]) == 1
}

test "two values that take turns are a loop at the sixteenth change" {
  var feed = Feed {}
  expect feed.loops_in(List.filled_by(17, index => index % 2)) == 0
  expect feed.loops_in([1]) == 1
}

test "a replay of an older stretch is found" {
  var feed = Feed {}
  expect feed.loops_in(counting(100) + [20, 21, 22, 23, 24, 25, 26]) == 2
}

test "a loop is still dated from its first lap when that has been forgotten" {
  var feed = Feed {}
  expect feed.loops_in(List.filled_by(2100, index => index % 50)) == 2100 - 55
  expect feed.history.add_change(0, feed.time, feed.time).first_seen == 1m
}

test "a second lap at another pace is no loop" {
  var feed = Feed {}
  expect feed.loops_in(counting(20) + counting(20).flat_map(value => [value, value])) == 0
}

test "a day of healthy wavering is no loop, and a replay of its last hour is" {
  values = wavering(each(Weather.all), each(0..5), 1440)
  var feed = Feed {}
  expect feed.loops_in(values) == 0
  hour = values.last_items(60)
  expect feed.loops_in(hour + hour + hour + hour) > 0
}

test "a repeat of 128 changes is a loop, whatever the record" {
  var feed = Feed {}
  expect feed.loops_in(counting(300)) == 0

  // Each of these is just too short for a loop, and so sets a new record.
  for length in [5, 15, 35, 75, 127] {
    expect feed.loops_in(counting(length) + [1000 + length]) == 0
  }

  expect feed.loops_in(counting(128)) == 1
}

test "a long loop is followed over steps that were missed a lap ago, and so have been forgotten" {
  var feed = Feed {}
  expect feed.loops_in(counting(1440) + counting(100)) == 95
  feed.history.note_absence()
  expect feed.loops_in(counting(1440)[110..]) == 1330
  expect feed.loops_in(counting(100)) == 100 and feed.history.first_seen(100) is none
  expect feed.loops_in(counting(1440)[100..]) == 1340
}
