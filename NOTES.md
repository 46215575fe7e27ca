# Notes

## Open questions about the spec
None.

## Rules that must always hold
Each *limit* here is one that the owner has accepted, and that README.md gives.

1. Every reading that's shown carries its true age, whatever happens to the watcher or the date.
   *Limits:* a date that's set forward while the watcher is stopped can make it too old. A reboot that
   loses the date can make it too young, with a `+`.
2. Neither a new date nor wavering makes a reading younger, restarts its calm period or brings a frozen
   source back, and a new date alone earns no trust.
3. Steady values aren't called frozen within their source's calm period. A source that stands still gives
   way to a spare just when README.md's rule says so, whatever value it stuck at, and that costs it no
   trust. *Limit:* two that are stuck together agree, so neither gives way.
4. A source that has frozen, looped or gone quiet doesn't stay live, and the watcher says why. `noise`
   never delays the catching of a loop, and a caught loop is never live while it keeps its order, at any
   pace, whatever touches its file. *Limits:* a loop can pass for live if it keeps skipping steps, or is
   uneven and either slow or of fewer than five values. It has to be caught again after a change of
   `details`. A value that would have been found frozen can be live after a reboot that lost the date.
5. A source with `never_repeats` is never live on values that it has gone back to, and they never look
   younger for it. Without that setting, one that wavers among four values or fewer is first called
   `looping` only for an exact repeat at the same pace.
6. A distrusted source needs several good updates to return, and any fault starts the count again. No stop
   or reboot lets an outvoted one back while two peers agree with each other and none agrees with it.
   *Limits:* a stop can leave it without two peers, if slow ones are found with an `old_file`. A working
   source can stay out if it writes in bursts, stays on a value that it went back to, has a file that can't
   be used, or was aged by a change of date.
7. A reading is only called live if its source is trusted, and a trusted spare is never passed over for a
   distrusted source.
8. Every reading that's shown is within its source's range, and is corrected exactly once, by the settings
   that the watcher last started with.
9. Whether anyone reads the log makes no difference to what's published.

Two more limits cut across several rules. A config that clears a source's record, or drops its reading,
starts its age and its calm period again, and a cleared record's freeze or loop has to be caught again
(1, 2 and 4). While `memory` can't be saved, `status` goes by the trust and the settings that were last
saved (7 and 8).

## Other rules that a user would notice
### Ages
- Nobody can tell a calm from the start of a freeze, so a steady value's age counts from when it first
  appeared, even while the counter advances. The time since the last update is shown beside it.
- Time that the watcher was stopped counts toward a calm period and a silence. Values that are the same
  before and after are taken to have been steady.
- New values get a `+` if their file had gone unread for 5 seconds, whether it couldn't be used, a read
  hung or the watcher was away.
- An update is timed from when the watcher saw it, so a first sample was updated `0s ago`, whatever its age.
- A time outside the years 0 to 9999, as a file's modification time can be, is published as the nearer end
  of them. The age beside it stays exact.

### Updates
- The first sample of a new source, and the update that ends a silence, aren't good updates.
- Steady values are a good update only if the counter advanced. They never are after a freeze or a loop, or
  if they were already older than `clock_slack` when they were found.
- A counter may skip ahead, and may wrap to 0 from 255, 65,535 or 4,294,967,295.
- A file with no counter and no clock shows its program's activity only by its modification time. So
  rewriting or touching it holds off `silent` until the calm period ends, while its age keeps growing.
- A file that's missing, garbled, lacks a field or has a clock from before the year 0 is a missed update,
  and no fault in itself.
- The rhythm is the upper quartile of the last 16 gaps between updates. Until there are three, the watcher
  waits for `max_silence`.

### Values
- Values are compared by what they are, so 1.0 is 1, and an object's order doesn't matter. A number that's
  written as a whole one keeps all its digits, and any other is rounded to a 64-bit float. That goes for
  `min` and `max` too.
- Whether values are the same, for a freeze, a loop or a stuck counter, is judged before they're corrected.
  So two that round to the same millionth are still a change, unless they're within `noise`.
- A correction is worked out in 64-bit floats, so a whole number beyond 2^53 loses its last digits.
- Only a source with a `scale` or an `offset` is rounded, even if that's a scale of 1 or an offset of 0.
  Writing one of those out beside the other setting is no change of settings. A `null` for either is refused.
- A value only wavers if its `details` are those of the reading, whatever came out of range in between.
- A wavering update is named `looping` or `counter_stuck` ahead of `frozen`, and `frozen` ahead of any other
  fault. Past its calm period the source needs new values, whichever is named.
- Values out of range are no part of a loop, and like any other fault they keep that update from being
  `outvoted`. A file that's left with one becomes `silent` or `rewritten`. After a reboot or new settings,
  it's `rebooted` or `unproven` until its next update.

### Loops
- Without `never_repeats`, a repeat of only two values has to be 16 changes long to be a loop, and one of
  128 always is. A repeat that's longer than any that ended by chance isn't a good update.
- A lap may have a value more than once. Three laps are timed from when the watcher saw the first one's
  first value to when it saw the third one's last. A change that an earlier version saved is timed from
  when its values first appeared.
- A loop that skips some steps, or that the watcher misses some of, is still suspected. So the first two
  changes after a loop aren't good updates if the source has had those values before, and nor is a repeat
  that runs on from there.
- A caught loop's order is that of its lap. For a replay of an older stretch, the lap is everything since
  that stretch. The order is forgotten at the third change that breaks it with no whole lap in order between
  them. Until then, it's taken up again from wherever a break lands, and three laps of any other order take
  its place. After a stop, it may go on from any of its values.
- A return that only `never_repeats` catches has no order, so it isn't held against a source once the
  setting is turned off.

### Related instruments
- Related instruments never get a source called frozen, but they can outvote it within its calm period.
- An instrument only helps to outvote another if it has moved since their dispute began. If its reading has
  a `+`, that takes two changes.
- A source that's still outvoted is nobody's peer, even if its latest fault is `silent`, `rebooted`,
  `counter_back` or `unproven`. Otherwise two that were wrong together would let each other back.
- An outvoted source's update is held against what its peers have written by the same look. If it earns
  nothing, the source keeps the good updates that it had.
- Changes count toward giving way as the watcher sees them. One that's seen in the same look as the steady
  source's last doesn't count. A first reading does, if it follows a sample that was out of range.
- Sources only agree if they're numbers within a `tolerance`.

### A new config
- A source keeps its record if its `file`, `value` and `details` are the same. Sources that read the same
  values each keep their own. One that's renamed gets whichever owes most, preferring those with its counter
  and clock, and then those with its other settings.
- An outvoted source stays so if its `file` and `value` are the same. An agreement lasts unless the reading
  is replaced or dropped.
- A value that new settings make the reading leaves the calm period running. If there was no reading to
  replace, its age and its calm period count from when that value appeared.
- A reading that isn't a number is dropped when its source is given a `min`, a `max`, a `scale` or an
  `offset`. So is one whose new correction is too large for a float.
- If a source is on values that it has gone back to when it's given `never_repeats`, it's `unproven`, and
  needs new values. Its age then counts from when the old ones first appeared, with a `+`.

### The state folder and the log
- A `memory` file that fails its checksum is renamed to `memory.damaged`, and every source starts again as
  unproven.
- An earlier version's `memory` is still read, even with no checksum. If it has no times for a source's
  changes, the next is the first toward giving way. If it has no agreements, a spare needs three changes
  until one is seen.
- A full disk, or an instruments' folder that's missing, is logged and doesn't stop the watcher.
- A state folder that's removed or replaced is made, locked and filled again within about 5 seconds. If
  another watcher gets it first, this one logs that it can't write, and keeps trying.
- A watcher that's stopping gives its log a second to be read, and any lines that are left are lost.
