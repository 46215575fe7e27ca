import ./bench { at, bare, usual_rules }

data Site { wind: Quantity, time: Instant = 0s }

fn Site.new(instruments: Int) -> Site {
  layout = Layout { value: "speed" }
  all = List.filled_by(
    instruments,
    index => Instrument.new("{index}", "f", layout, usual_rules(), 0s),
  )
  Site { wind: Quantity { name: "wind", instruments: all } }
}

// Lets a minute pass, after which each instrument that has a value writes it.
fn Site.write(edit self, values: [Int?]) {
  @time += 1m
  now = at(@time)
  for index, value in values {
    sample = Sample { ..bare(value else continue, now), counter: @time / 1m }
    @wind.look(index, :found(sample), now)
  }
}

fn Site.shown(self) -> Text {
  best = @wind.best(@time) else return "nothing"
  "{best.value} from {best.index}, {best.age} old{if best.is_live { "" } else { ", not live" }}"
}

// Returns instruments that agree on 4, and have just earned trust.
fn settled(instruments: Int) -> Site {
  var site = Site.new(instruments)
  for value in 1..=4 { site.write(List.filled<Int?>(instruments, value)) }
  site
}

test "there's nothing to show before the first reading, and nothing live before trust" {
  var site = Site.new(2)
  expect site.shown() == "nothing"
  site.write([none, 5])
  expect site.shown() == "5 from 1, 0s old, not live"
}

test "a spare stands in for a silent source until that has earned its place back" {
  var site = settled(2)
  for value in 5..=7 { site.write([none, value]) }
  expect site.shown() == "4 from 0, 180s old"
  site.write([none, 8])
  expect site.shown() == "8 from 1, 0s old"
  for value in 9..=11 { site.write([value, value]) }
  expect site.shown() == "11 from 1, 0s old"
  site.write([12, 12])
  expect site.shown() == "12 from 0, 0s old"
}

test "when every source fails, the youngest reading is shown with its age" {
  var site = settled(3)
  site.write([none, 5, none])
  expect site.wind.best(site.time + 1h)
    == Best { index: 1, value: :number(5.0), age: 1h, is_dated: true, is_live: false }
}

test "a file that's unreadable for a moment costs nothing" {
  var site = settled(2)
  site.wind.look(0, :unreadable(Unreadable { reason: "it isn't valid JSON" }), at(site.time))
  expect site.wind.instruments[0].trouble == "it isn't valid JSON"
  site.write([5, 6])
  expect site.shown() == "5 from 0, 0s old" and site.wind.instruments[0].trouble is none
}
