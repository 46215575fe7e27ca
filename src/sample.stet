// Reads what one instrument's file says. Whether to believe it is decided elsewhere.
import bytes { Bytes }
import json { Json }
import time
import xxh
import ./timeline { first_date }

// A wind speed is a number, and a camera's verdict is a text.
pub type Value = number(json.Number) | text(Text)

pub Value is Json { tag = :untagged }
pub Value is Bytes

pub Value is Shown {
  fn text(self) -> Text {
    match self {
      :number(number) => number.source
      :text(text) => text
    }
  }
}

pub fn Value.of(number: F64) -> Value {
  :number(json.Number.of("{number}") else panic("a finite number is valid JSON"))
}

pub fn Value.float(self) -> F64? {
  if self is :number(number) { number.float() } else { none }
}

// The margin covers the rounding of decimals, by which 16.1 - 6.1 is a little over 10.
pub fn are_apart(a: F64, b: F64, allowed: F64) -> Bool {
  (a - b).abs() - allowed > 4.0 * F64.epsilon() * max(a.abs(), b.abs())
}

// This is exact even for whole numbers that a float would round. It's false of a text.
pub fn Value.is_at_most(self, other: Value) -> Bool {
  self is :number(a) and other is :number(b) and a.compare(b) is some(order) and order <= 0
}

// Turns what an instrument gives into its quantity's unit.
pub data Correction { scale: Value, offset: Value }

// Rounds to the nearest millionth. Returns none for a text, or if a float can't hold the result.
//
// Any change to its answers needs an upgrade of saved readings. Source's claim holds each one
// against this function as it's read, so a good `memory` would otherwise pass for damaged.
pub fn Correction.apply(self, given: Value) -> Value? {
  // A claim that's tested as a memory is read may only call what's sure to return.
  claim never panics
  claim terminates

  unrounded = (try given.float()).mul_add(try @scale.float(), try @offset.float())
  rounded = try finite_number(unrounded.to_fixed(6))
  :number(try json.Number.of("{rounded}"))
}

// Says where a source's fields are in its file. A dot in a name steps into a nested object.
pub data Layout {
  value: Text,
  is_numeric: Bool = false,
  details: List<Text> = [],  // other measured fields, which show life while the value is steady
  counter: Text? = none,
  clock: Text? = none,
  // Whether a sample needs its details as text, as well as in its hash. With a noise or a range,
  // the last value may not be the reading, and the two hashes then differ whatever the details. The
  // text shows whether those are the same, and so whether the value only wavers, under this noise
  // or a later config's. No other source needs it, and it may be as large as a file.
  spells_details: Bool = false,
}

pub fn Layout.has_same_checks(self, other: Layout) -> Bool {
  @counter == other.counter and @clock == other.clock
}

pub fn Layout.has_same_values(self, other: Layout) -> Bool {
  @value == other.value
    and @details.all(name => other.details.has(name))
    and other.details.all(name => @details.has(name))
}

pub data Sample {
  value: Value,  // as the instrument gave it, so that a new correction can't pass for a change
  // A hash of the value and the details. It leaves out every other field, so that an uptime or a
  // date can't make an old measurement look new.
  fingerprint: u64,
  counter: Int?,
  stamp: Moment?,      // the date inside the file
  modified: Moment,    // the date on the file
  details: Text = "",  // as they were hashed, if the layout spells them
}

// Says whether it would have this fingerprint if it had this value.
pub fn Sample.has_details_of(self, value: Value, fingerprint: u64) -> Bool {
  fingerprint_of(value, @details) == fingerprint
}

// Details may be as large as a file, so only their hash is remembered.
pub fn Sample.as_remembered(self) -> Sample { Sample { ..self, details: "" } }

fn fingerprint_of(value: Value, details: Str) -> u64 { xxh.xxh64(json.quote("{value}") + details) }

pub data Unreadable { reason: Text }

// The value isn't corrected here, but it's refused if it couldn't be.
pub fn parse(
  contents: [u8],
  modified: Moment,
  layout: Layout,
  correction: Correction? = none,
) -> Sample {
  document = json.parse(contents) catch _ { fail Unreadable { reason: "it isn't valid JSON" } }
  root = document.root()
  value = read_value(root, layout)
  if correction is some(wanted) and wanted.apply(value) is none {
    fail Unreadable { reason: "{layout.value} is too large once it's corrected" }
  }

  var details = ""
  for name in layout.details {
    details.push(',')
    add_detail(edit details, field(root, name))
  }

  Sample {
    value,
    fingerprint: fingerprint_of(value, details),
    counter: if layout.counter is some(name) { read_counter(root, name) } else { none },
    stamp: if layout.clock is some(name) { read_stamp(root, name) } else { none },
    modified,
    details: if layout.spells_details { details } else { "" },
  }
}

fn field(root: json.Node, name: Str) -> json.Node {
  var node = root
  for step in name.split('.') { node = node.at(step) }
  if not node.has_value() { fail Unreadable { reason: "it has no {name}" } }
  node
}

// Adding zero turns -0 into 0.
fn finite_number(digits: Str) -> F64? {
  number = try digits.to_float()
  if number.is_finite() { number + 0.0 } else { none }
}

// Returns a number in one form, however it was spelled. A whole number keeps all its digits, since
// a float has no room for a 64-bit hash.
pub fn Value.parse_number(written: Str) -> Value? {
  rounded = try finite_number(written)
  is_whole = written.trim_prefix("-").bytes.all(byte => byte.is_digit())
  if is_whole and rounded != 0.0 { :number(try json.Number.of(written)) } else { Value.of(rounded) }
}

fn number_of(node: json.Node) -> Value? {
  if node.value() is :number(written) { Value.parse_number(written) } else { none }
}

fn read_value(root: json.Node, layout: Layout) -> Value {
  node = field(root, layout.value)
  if number_of(node) is some(number) { return number }
  if layout.is_numeric { fail Unreadable { reason: "{layout.value} isn't a number" } }
  match node.value() {
    :text(text) => :text(text)
    :bool(flag) => :text("{flag}")
    else => fail Unreadable { reason: "{layout.value} isn't a number, a text, true or false" }
  }
}

// Adds a detail as JSON in one form. The parser leaves what's over 100 levels deep as it's written.
fn add_detail(edit measured: Text, node: json.Node) {
  match node.value() {
    :list(items) => {
      measured.push('[')
      for index, item in items.list() {
        if index > 0 { measured.push(',') }
        add_detail(edit measured, item)
      }

      measured.push(']')
    }
    :object(members) => {
      measured.push('{')
      for index, member in members.list().sorted_by(each => each.name) {
        if index > 0 { measured.push(',') }
        measured.add("{json.quote(member.name)}:")
        add_detail(edit measured, member.value)
      }

      measured.push('}')
    }
    else => measured.add(number_of(node)?.text() else node.json())
  }
}

fn read_counter(root: json.Node, name: Str) -> Int {
  field(root, name).as_int() else fail Unreadable { reason: "{name} isn't a whole number" }
}

fn read_stamp(root: json.Node, name: Str) -> Moment {
  stamp_of(field(root, name))
    else fail Unreadable { reason: "{name} isn't an RFC 3339 time or seconds since 1970" }
}

fn stamp_of(node: json.Node) -> Moment? {
  if node.as_text() is some(text) { return time.parse(text) }
  :number(seconds) = node.value() else return none
  since_1970 = try Duration.from_float_seconds(try finite_number(seconds))
  stamp = try Moment.checked_from_micros(since_1970.micros())
  if stamp >= first_date { stamp } else { none }
}
