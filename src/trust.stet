// How a source loses trust, and how it earns it back.
import bytes { Bytes }
import ./sample { Value }

// How many good updates a distrusted source needs. One is never "several".
pub type Recovery = Int where 2 <= it, "must be at least 2"

pub type Limit = min(Value) | max(Value)

// Why a source is distrusted.
pub type Fault =
  | unproven  // It's new, or its settings are.
  | rebooted  // The machine has restarted, so nothing from before can be dated.
  | frozen(span: Duration)  // Its values stayed the same for longer than its calm period.
  | looping(length: Int, span: Duration)  // It's repeating values that it first gave that long ago.
  | silent(span: Duration)  // No update came.
  | rewritten(span: Duration, times: Int)  // Its file changed, but held no new measurement.
  | counter_stuck(count: Int)  // It has new values under the same count.
  | counter_back(before: Int, after: Int)
  | old_file(age: Duration)
  | clock_behind(lag: Duration)
  | clock_ahead(lead: Duration)
  | clock_back(step: Duration)
  | clock_crawls(advance: Duration, span: Duration, lag: Duration)
  | outvoted  // Related instruments agree with each other, and not with it.
  | out_of_range(value: Value, broken: Limit)

// What one update says about its source.
pub type Verdict =
  | moved         // It has new values.
  | counted       // It has the same values, and a counter that says they were measured again.
  | inconclusive  // It's no fault, and no sign of life either.
  | bad(Fault)

pub type Trust {
  pub readonly owed: Int,               // the good updates that are still needed
  pub readonly fault: Fault,            // the latest, which no longer matters once nothing is owed
  pub readonly needs_new_values: Bool,  // after a freeze or a loop, when a counter earns nothing
  was_outvoted: Bool = false,           // at an earlier fault, since it was last trusted
}
  claim @owed >= 0

// The field keeps the name that earlier versions saved it under.
pub Trust is Bytes { needs_new_values as "needs_movement" }

pub fn Trust.new(
  recovery: Recovery,
  needs_new_values: Bool = false,
  was_outvoted: Bool = false,
) -> Trust {
  Trust { owed: recovery, fault: :unproven, needs_new_values, was_outvoted }
}

pub fn Trust.is_trusted(self) -> Bool { @owed == 0 }

// A source stays outvoted until it's trusted again, whatever faults come later.
pub fn Trust.is_outvoted(self) -> Bool { @owed > 0 and (@fault is :outvoted or @was_outvoted) }

// Says whether it's trusted, or only has to show that it's live.
pub fn Trust.is_in_good_standing(self) -> Bool {
  @is_trusted()
    or (@fault is :silent(_) | :rebooted | :counter_back(_, _) | :unproven and not @is_outvoted())
}

pub fn Trust.record(edit self, verdict: Verdict, recovery: Recovery) {
  claim if verdict is :bad(fault) { @owed == recovery and @fault == fault }
  claim if verdict is :inconclusive { self == old self }
  claim if verdict is :moved { @owed == max(old @owed - 1, 0) }
  claim if verdict is :counted {
    @owed == if old @needs_new_values { old @owed } else { max(old @owed - 1, 0) }
  }

  match verdict {
    :moved => @credit()
    :counted => if not @needs_new_values { @credit() }
    :inconclusive => {}
    :bad(fault) => {
      // A counter that ran on over stale values has shown that it can't vouch for them. That stays
      // so through later faults, such as a restart of the instrument's program.
      @needs_new_values = @needs_new_values or fault is :frozen(_) | :looping(_, _)
      @was_outvoted = @is_outvoted()
      @fault = fault
      @owed = recovery
    }
  }
}

pub fn Trust.require_new_values(edit self) { @needs_new_values = true }

fn Trust.credit(edit self) {
  if @owed > 0 { @owed -= 1 }
  if @owed == 0 { @needs_new_values = false }
}
