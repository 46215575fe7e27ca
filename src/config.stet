// Reads the operator's list of quantities and their sources.
import json { Json }
import time
import ./sample { Correction, Layout, Value }
import ./source { Period, Rules }
import ./trust { Recovery }

// What the config asks for, with its defaults filled in.
pub data QuantitySettings {
  name: Text,
  unit: Text? = none,
  tolerance: F64? = none,
  sources: List<SourceSettings>,  // in order of preference
}

pub data SourceSettings { name: Text, file: Text, layout: Layout, rules: Rules }

// The config as it's written.
data Config is Json { quantities: List<QuantityEntry> }
  where not quantities.is_empty(), "needs a quantity",
    are_distinct(quantities.map(each => each.name)), "has two quantities of one name"

data QuantityEntry is Json {
  name: Label,
  unit: Name?,
  tolerance: Tolerance?,
  sources: List<SourceEntry>,
}
  where not sources.is_empty(), "needs a source",
    are_distinct(sources.map(each => each.name)), "has two sources of one name"

data SourceEntry is Json {
  name: Label,
  file: FileName,
  value: Name,
  details: List<Name> = [],
  counter: Name?,
  clock: Name?,
  calm: Span,
  max_silence: Span = Span { period: 10m },
  clock_slack: Span = Span { period: 2m },
  recovery: Recovery = 3,
  never_repeats: Bool = false,
  noise: Noise?,
  min: Amount?,
  max: Amount?,
  scale: Scale??,  // A null is told from a missing setting, since it isn't a number.
  offset: Amount??,
}
  // A field that advances by itself would make every frozen reading look new.
  where are_distinct([value] + details + [counter, clock].filter_map(field => field)),
    "uses one field in two ways",
    not details.any(detail => is_inside(counter, detail) or is_inside(clock, detail)),
    "uses one field in two ways, since a detail holds its counter or its clock",
    are_in_order(min, max), "has a min that's above its max",
    noise is none or not never_repeats, "can't have both noise and never_repeats",
    scale is not some(none), "has a scale that isn't a number",
    offset is not some(none), "has an offset that isn't a number"

type Name = Text where is_name(it), "can't be blank or have control characters"

// The log and the tables name a source as quantity/source.
type Label = Name where not it.contains("/"), "can't have a slash"
type FileName = Text where is_plain_path(it), "must be a path below the instruments' folder"
type Tolerance = F64 where it >= 0.0, "can't be negative"
type Amount = json.Number where Value.parse_number(it.source) is not none, "is too large"
type Noise = Amount where it.float() is some(noise) and noise >= 0.0, "can't be negative"
type Scale = Amount where it.float() != 0.0, "can't be 0"

data Span { period: Period }

Span is Shown, FromText {
  misfit = "must be a length of time, such as 90s or 1h30m"
  fn text(self) -> Text { time.format_duration(@period) }
  fn read(text: Str) -> Span? {
    Span { period: try Period.of(try time.parse_duration(text)) }
  }
}

fn is_name(text: Str) -> Bool {
  not text.is_blank() and not text.char_list().any(char => char.is_unsafe_to_print())
}

fn is_plain_path(text: Str) -> Bool {
  is_name(text) and text.split('/').all(part => part is not "" | "." | "..")
}

fn is_inside(field: Text?, object: Str) -> Bool {
  field is some(name) and name.starts_with("{object}.")
}

fn are_distinct(names: [Text]) -> Bool { Set.of(names).size == names.size }

// A setting is read just as an instrument's value is, so the same digits are the same number.
fn value_of(setting: json.Number?) -> Value? { Value.parse_number(try setting?.source) }

fn are_in_order(low: json.Number?, high: json.Number?) -> Bool {
  if value_of(low) is some(a) and value_of(high) is some(b) { a.is_at_most(b) } else { true }
}

pub fn parse(contents: [u8]) -> List<QuantitySettings> {
  json.decode_strict<Config>(contents).quantities.map(entry => QuantitySettings {
    name: entry.name,
    unit: entry.unit,
    tolerance: entry.tolerance,
    sources: entry.sources.map(source => source.settings(entry.is_numeric())),
  })
}

fn QuantityEntry.is_numeric(self) -> Bool { @unit is not none or @tolerance is not none }

fn SourceEntry.correction(self) -> Correction? {
  (scale, offset) = (value_of(@scale else none), value_of(@offset else none))
  if scale is none and offset is none { return none }
  Correction { scale: scale else Value.of(1.0), offset: offset else Value.of(0.0) }
}

fn SourceEntry.settings(self, is_numeric: Bool) -> SourceSettings {
  has_noise_or_range = @noise is not none or @min is not none or @max is not none
  correction = @correction()
  layout = Layout {
    value: @value,
    is_numeric: is_numeric or has_noise_or_range or correction is not none,
    details: @details,
    counter: @counter,
    clock: @clock,
    spells_details: has_noise_or_range,
  }

  rules = Rules {
    calm: @calm.period,
    max_silence: @max_silence.period,
    clock_slack: @clock_slack.period,
    recovery: @recovery,
    never_repeats: @never_repeats,
    noise: value_of(@noise),
    min: value_of(@min),
    max: value_of(@max),
    correction,
  }

  SourceSettings { name: @name, file: @file, layout, rules }
}
