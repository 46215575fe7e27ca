// Puts into words why a source is or isn't trusted.
import ./quantity { Instrument }
import ./source { Rules, Source }
import ./timeline { Instant }
import ./trust { Fault }

// Returns a length of time in its two largest units, such as 45s, 3m05s or 2d04h.
pub fn span(length: Duration) -> Text {
  seconds = length.seconds()
  if seconds < 60 { return "{seconds}s" }
  if seconds < 3600 { return "{seconds / 60}m{(seconds % 60).zero_pad(2)}s" }
  if seconds < 86_400 { return "{seconds / 3600}h{(seconds / 60 % 60).zero_pad(2)}m" }
  "{seconds / 86_400}d{(seconds / 3600 % 24).zero_pad(2)}h"
}

// Returns the word for a fault that other programs can match.
pub table fault_name(fault: Fault) -> Str {
  :unproven              => "unproven"
  :rebooted              => "rebooted"
  :frozen(_)             => "frozen"
  :looping(_, _)         => "looping"
  :silent(_)             => "silent"
  :rewritten(_, _)       => "rewritten"
  :counter_stuck(_)      => "counter_stuck"
  :counter_back(_, _)    => "counter_back"
  :old_file(_)           => "old_file"
  :clock_behind(_)       => "clock_behind"
  :clock_ahead(_)        => "clock_ahead"
  :clock_back(_)         => "clock_back"
  :clock_crawls(_, _, _) => "clock_crawls"
  :outvoted              => "outvoted"
  :out_of_range(_, _)    => "out_of_range"
}

fn steady_within(rules: Rules) -> Text? { rules.noise.map(noise => "steady within {noise}") }

fn evidence_for(fault: Fault, instrument: Instrument) -> Text {
  match fault {
    :unproven => "it hasn't yet shown that it's live"
    :rebooted => "it hasn't shown that it's live since the machine restarted"
    :frozen(length) => {
      rules = instrument.source.rules
      state = steady_within(rules) else "frozen"
      "its values were {state} for {span(length)}, past its calm period of {span(rules.calm)}"
    }
    :looping(_, age) if instrument.source.rules.never_repeats =>
      "it went back to values first seen {span(age)} earlier"
    :looping(changes, age) =>
      "it replayed {changes} changes in a row, with values first seen {span(age)} earlier"
    :silent(length) => "no update was seen for {span(length)}"
    :rewritten(length, times) => {
      stuck = if instrument.layout.counter is none { "clock" } else { "counter" }
      "its file was rewritten {times.with_noun("time", "times")} in {span(length)}, but its values and its {stuck} stood still"
    }
    :counter_stuck(count) => "its values changed while its counter stayed at {count}"
    :counter_back(before, after) => "its counter went back from {before} to {after}"
    :old_file(age) => "its file was already {span(age)} old when it was seen"
    :clock_behind(lag) => "the date in its file was {span(lag)} old"
    :clock_ahead(lead) => "the date in its file was {span(lead)} in the future"
    :clock_back(step) => "its clock went back by {span(step)}"
    :clock_crawls(advance, length, lag) =>
      "its clock advanced {span(advance)} in {span(length)}, and fell {span(lag)} behind"
    :outvoted => "related instruments agreed with each other, and not with it"
    :out_of_range(value, :min(limit)) => "it gave {value}, which is below its min of {limit}"
    :out_of_range(value, :max(limit)) => "it gave {value}, which is above its max of {limit}"
  }
}

fn way_back(source: Source) -> Text {
  owed = source.trust.owed
  if source.needs_new_values() {
    "needs {owed.with_noun("good update", "good updates")} with new values"
  } else {
    "needs {owed.with_noun("good update", "good updates")}"
  }
}

// Returns what there is to say about an instrument, which is nothing if all is well.
pub fn instrument(subject: Instrument, now: Instant) -> List<Text> {
  var remarks = List<Text>()
  if subject.trouble is some(reason) { remarks.push("can't use {subject.file}: {reason}") }

  source = subject.source
  if not source.trust.is_trusted() {
    remarks.push(evidence_for(source.trust.fault, subject))
    if source.trust.is_outvoted() and source.trust.fault is not :outvoted {
      remarks.push(
        "it was outvoted, so it earns nothing while two others agree and none agrees with it"
      )
    }

    remarks.push(way_back(source))
  } else if source.latest is some(latest) and latest.changed < source.heard {
    state = steady_within(source.rules) else "steady"
    remarks.push(
      "{state} for {span(now - latest.changed)}, with a calm period of {span(source.rules.calm)}"
    )
  }

  remarks
}
