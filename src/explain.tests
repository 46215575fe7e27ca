import ./bench { Bench, trusted }
import ./sample { Layout, Sample }

expect [span(59.9s), span(1m), span(3599s), span(1h), span(52h)]
  == ["59s", "1m00s", "59m59s", "1h00m", "2d04h"]

fn said(bench: Bench, trouble: Text? = none) -> Text {
  layout = Layout { value: "speed", counter: "seq" }
  mast = Instrument { name: "mast", file: "mast.json", layout, source: bench.source, trouble }
  instrument(mast, bench.time).join("; ")
}

test "a source is followed from a calm, through a freeze, and back" {
  var bench = trusted()
  expect said(bench) == ""
  bench.write([4; 5])
  expect said(bench) == "steady for 5m00s, with a calm period of 10m00s"
  bench.write([4; 6])
  bench.write([5, 6])
  expect said(bench)
    == "its values were frozen for 11m00s, past its calm period of 10m00s; needs 1 good update with new values"
}

test "a silence is told with what's wrong with the file" {
  var bench = trusted()
  bench.wait(5m)
  expect said(bench, "it has no speed")
    == "can't use mast.json: it has no speed; no update was seen for 5m00s; needs 3 good updates"
}

test "a file that's only rewritten says what stood still" {
  var bench = trusted()
  for _ in 0..4 {
    bench.write_with(4, 1m, sample => Sample { ..sample, counter: 4 })
  }

  expect said(bench).starts_with(
    "its file was rewritten 3 times in 4m00s, but its values and its counter stood still"
  )
}
