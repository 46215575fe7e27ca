fn after(verdicts: [Verdict]) -> Trust {
  var trust = Trust.new(3)
  for verdict in verdicts { trust.record(verdict, 3) }
  trust
}

test "a new source is trusted at its third good update" {
  expect not after([:moved, :inconclusive, :counted]).is_trusted()
  expect after([:moved, :inconclusive, :counted, :moved]).is_trusted()
}

test "a fault starts the count again" {
  expect after([:moved, :moved, :bad(:unproven), :moved]).owed == 2
}

test "after a freeze, a counter isn't believed until the source is trusted again" {
  frozen = Verdict.bad(:frozen(1h))
  expect after([frozen, :bad(:unproven), :counted, :counted, :counted]).owed == 3
  expect after([frozen, :moved, :moved, :moved, :bad(:unproven), :counted]).owed == 2
}

test "a source that an earlier version saved as outvoted stays so through a later fault" {
  var trust = Trust { owed: each(1..=3), fault: :outvoted, needs_new_values: false }
  trust.record(:bad(:rebooted), 3)
  expect trust.is_outvoted()
}
