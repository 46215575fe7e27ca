fn wind() -> Layout {
  Layout { value: "wind.speed", is_numeric: true, counter: "seq", clock: "time" }
}

fn camera() -> Layout { Layout { value: "smoke", details: ["frame"] } }

fn parsed(text: Str, layout: Layout) -> Sample { parse(text, Moment.epoch(), layout) }

fn refusal(text: Str, layout: Layout) -> Text {
  _ = parsed(text, layout) catch e { return e.reason }
  "accepted"
}

test "the value, the counter and either form of date are read" {
  stamp = each(`"1970-01-01T01:01:00.5+01:00"`, "60.5")
  found = parsed(`{"wind":{"speed":12.50},"seq":7,"time":` + stamp + "}", wind())
  expect found.value == Value.of(12.5) and found.counter == 7
  expect found.stamp == Moment.from_ms(60_500)
}

test "only the value and the details count as a measurement" {
  before = parsed(`{"smoke":false,"frame":0,"uptime":1}`, camera()).fingerprint
  expect parsed(`{"uptime":2, "frame":-0.0, "smoke":false}`, camera()).fingerprint == before
  expect parsed(`{"smoke":false,"frame":1,"uptime":1}`, camera()).fingerprint != before
  expect parsed(`{"smoke":true,"frame":0,"uptime":1}`, camera()).fingerprint != before
}

test "a file that can't be used says why" {
  expect refusal("", wind()) == "it isn't valid JSON"
  expect refusal(`{"wind":{"speed":1`, wind()) == "it isn't valid JSON"
  expect refusal("[]", wind()) == "it has no wind.speed"
  expect refusal(`{"wind":{"speed":null}}`, wind()) == "it has no wind.speed"
  expect refusal(`{"wind":{"speed":"ERR"}}`, wind()) == "wind.speed isn't a number"
  expect refusal(`{"wind":{"speed":1e999}}`, wind()) == "wind.speed isn't a number"
  expect refusal(`{"wind":{"speed":1},"seq":1.5}`, wind()) == "seq isn't a whole number"
  expect refusal(`{"wind":{"speed":1},"seq":1,"time":1e30}`, wind())
    == "time isn't an RFC 3339 time or seconds since 1970"
  expect refusal(`{"smoke":[],"frame":1}`, camera())
    == "smoke isn't a number, a text, true or false"
  expect refusal(`{"smoke":"none"}`, camera()) == "it has no frame"
}

test "a half-written file is never taken for a whole one" {
  whole = `{"seq":7,"time":60,"wind":{"speed":125}}`
  expect refusal(whole[..each(0..whole.size)], wind()) == "it isn't valid JSON"
}

test "a damaged file is read or refused, and never panics" (position: u8, byte: u8) {
  var contents = copy `{"wind":{"speed":1e9},"seq":7,"time":1e11}`.bytes
  contents[Int(position) % contents.size] = byte
  _ = parse(contents, Moment.epoch(), wind()) catch e {
    expect not e.reason.is_empty()
    return
  }
}

test "every finite number is kept exactly" (number: F64) {
  if number.is_finite() { expect Value.of(number).float() == number }
}

fn hash_of(smoke: Str, frame: Str) -> u64 {
  parsed("\{\"smoke\":{smoke},\"frame\":{frame}}", camera()).fingerprint
}

test "frame hashes of 64 bits are told apart by their last bit" {
  expect hash_of("false", "17361641481138401280") != hash_of("false", "17361641481138401281")
}

test "a number in a list is the same however it's spelled" {
  expect hash_of("false", "[1.0]") == hash_of("false", "[1]")
}

// Returns a hash for each place where a number can be measured.
fn hashes_with(number: Str) -> List<u64> {
  frames = ["N", "[N]", "[0,[N],null]", `{"a":"x","b":{"c":N}}`]
  [hash_of(number, "0")] + frames.map(frame => hash_of("false", frame.replace("N", number)))
}

test "a whole number of any size is new values when its last digit changes" (high: u64, low: u64) {
  for start in ["1{high}", "-1{low}", "1{high}{low}"] {
    before = hashes_with("{start}0")
    for place, after in hashes_with("{start}1") { expect after != before[place] }
  }
}

test "no other spelling of a number is new values" (number: i32) {
  for spelling in ["{number}.0", "{number}e0", "{number}.00E+0"] {
    expect hashes_with(spelling) == hashes_with("{number}")
  }
}

test "details are the same just if they have the same parts in the same places" {
  frames = ["12", `"12"`, "[12]", "[1,2]", "[2,1]", "[[1],2]", "[[1,2]]", `{"a":12}`, `{"b":12}`]
  expect Set.of(frames.map(frame => hash_of("0", frame))).size == frames.size
  expect hash_of("0", `{"a":-0,"b":"A"}`) == hash_of("0", `{ "b": "\u0041", "a": 0 }`)
}

// The memory holds hashes, so hashing another text would make every frozen reading look new.
test "the hash is of the text that earlier versions used" {
  expect hash_of("1.50", `{"b":[1.5,null,true],"a":"x\n"}`)
    == xxh.xxh64(`"1.5",{"a":"x\n","b":[1.5,null,true]}`)
}

test "a detail may be nested as deeply as a file has room for" {
  (opening, closing) = ("[".repeat(500_000), "]".repeat(500_000))
  expect hash_of("0", "{opening}1{closing}") != hash_of("0", "{opening}2{closing}")
}

test "a clock can be read from the start of the year 0, and no earlier" {
  (stamp, is_read) = each(
    ("-62167219200", true),
    ("-62167219200.5", false),
    (`"0000-01-01T00:00:00Z"`, true),
    (`"0000-01-01T00:00:00+00:01"`, false),
  )
  expect (refusal(`{"wind":{"speed":1},"seq":1,"time":` + stamp + "}", wind()) == "accepted")
    == is_read
}

fn corrected(given: Str, scale: Str, offset: Str) -> Text? {
  [some(value), some(factor), some(shift)] =
    [given, scale, offset].map(written => Value.parse_number(written)) else panic("they're numbers")
  Correction { scale: factor, offset: shift }.apply(value)?.text()
}

test "a correction is rounded to the nearest millionth, with no minus sign on 0" {
  expect corrected("10.4", "3.6", "0") == "37.44"
  expect corrected("70", "0.5555555556", "-17.7777777778") == "21.111111"
  expect corrected("0.0000016", "1", "0") == "0.000002"
  expect corrected("0.0000016", "-1", "0") == "-0.000002"
  expect corrected("-0.0001", "0.001", "0") == "0"
  expect corrected("0", "-1", "0") == "0"
}

test "a correction only fails for a text, or if its result is too large" {
  expect corrected("1e308", each("10", "-10"), "0") is none
  expect corrected("1e308", "1", "1e308") is none
  expect corrected("1e308", "1", "0") == Value.of(1e308).text()
  expect corrected("1e308", "2", "-1e308") == Value.of(1e308).text()
  expect Correction { scale: Value.of(1.0), offset: Value.of(0.0) }.apply(:text("40")) is none
}

test "a correction is within half a millionth of exact decimal arithmetic, and has six places" (
  given: i16,
  scale: i16,
  offset: i32,
) {
  // In units of 1e-8, since the value and the scale each have four places.
  exact = Int(given) * Int(scale) + Int(offset)
  found = corrected("{given}e-4", "{scale}e-4", "{offset}e-8")?.to_float() else panic("it's small")
  millionths = (found * 1e6).round().to_int() else panic("it's small")
  expect (millionths * 100 - exact).abs() <= 50 and found == "{millionths}e-6".to_float()
}
