import ./bench { Bench, trusted }
import ./sample { Layout, Sample }

expect [span(59.9s), span(1m), span(3599s), span(1h), span(52h)]
  == ["59s", "1m00s", "59m59s", "1h00m", "2d04h"]

fn said(bench: Bench, trouble: Text? = none) -> Text {
  layout = Layout { value: "speed", counter: "seq" }
  mast = Instrument { name: "mast", file: "mast.json", layout, source: bench.source, trouble }
  instrument(mast, bench.time).join("; ")
}

test "a source is followed from a calm, through a freeze, and back" {
  var bench = trusted()
  expect said(bench) == ""
  bench.write([4; 5])
  expect said(bench) == "steady for 5m00s, with a calm period of 10m00s"
  bench.write([4; 6])
  bench.write([5, 6])
  expect said(bench)
    == "its values were frozen for 11m00s, past its calm period of 10m00s; needs 1 good update with new values"
}

test "a silence is told with what's wrong with the file" {
  var bench = trusted()
  bench.wait(5m)
  expect said(bench, "it has no speed")
    == "can't use mast.json: it has no speed; no update was seen for 5m00s; needs 3 good updates"
}

test "a file that's only rewritten says what stood still" {
  var bench = trusted()
  for _ in 0..4 {
    bench.write_with(4, 1m, sample => Sample { ..sample, counter: 4 })
  }

  expect said(bench).starts_with(
    "its file was rewritten 3 times in 4m00s, but its values and its counter stood still"
  )
}

fn told(fault: Fault) -> Text {
  mast = Instrument {
    name: "mast",
    file: "f",
    layout: Layout { value: "v" },
    source: trusted().source,
  }

  "{fault_name(fault)}: {evidence_for(fault, mast)}"
}

test told {
  :unproven                 => "unproven: it hasn't yet shown that it's live"
  :rebooted                 => "rebooted: it hasn't shown that it's live since the machine restarted"
  :looping(6, 8m)           => "looping: it replayed 6 changes in a row, with values first seen 8m00s earlier"
  :rewritten(4m, 1)         => "rewritten: its file was rewritten 1 time in 4m00s, but its values and its clock stood still"
  :counter_stuck(7)         => "counter_stuck: its values changed while its counter stayed at 7"
  :counter_back(7, 2)       => "counter_back: its counter went back from 7 to 2"
  :old_file(3h)             => "old_file: its file was already 3h00m old when it was seen"
  :clock_behind(3m)         => "clock_behind: the date in its file was 3m00s old"
  :clock_ahead(3m)          => "clock_ahead: the date in its file was 3m00s in the future"
  :clock_back(10s)          => "clock_back: its clock went back by 10s"
  :clock_crawls(1s, 1m, 3m) => "clock_crawls: its clock advanced 1s in 1m00s, and fell 3m00s behind"
  :outvoted                 => "outvoted: related instruments agreed with each other, and not with it"
}
