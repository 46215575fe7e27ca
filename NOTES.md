# Notes

## Open questions about the spec
None.

## Rules that must always hold
Each *limit* here is one that the owner has accepted, and that README.md gives.

1. Every reading that's shown carries its true age, whatever happens to the watcher or the date.
   *Limits:* a date that's set forward while the watcher is stopped can make it too old. A reboot that
   loses the date can make it too young, with a `+`.
2. Neither a new date nor wavering makes a reading younger, restarts its calm period or brings a frozen
   source back, and a new date alone earns no trust.
3. Steady values aren't called frozen within their source's calm period. A source that stands still gives
   way to a spare just when README.md's rule says so, whatever value it stuck at, and that costs it no
   trust. *Limit:* two that are stuck together agree, so neither gives way.
4. A source that has frozen, looped or gone quiet doesn't stay live, and the watcher says why. `noise`
   never delays the catching of a loop, and a caught loop is never live while it keeps its order, at any
   pace, whatever touches its file. *Limits:* a loop can pass for live if it keeps skipping steps, or is
   uneven and either slow or of fewer than five values. It has to be caught again after a change of
   `details`. A value that would have been found frozen can be live after a reboot that lost the date.
5. A source with `never_repeats` is never live on values that it has gone back to, and they never look
   younger for it. Without that setting, one that wavers among four values or fewer is first called
   `looping` only for an exact repeat at the same pace.
6. A distrusted source needs several good updates to return, and any fault starts the count again. No stop
   or reboot lets an outvoted one back while two peers agree with each other and none agrees with it.
   *Limits:* a stop can leave it without two peers, if slow ones are found with an `old_file`. A working
   source can stay out if it writes in bursts, stays on a value that it went back to, has a file that can't
   be used, or was aged by a change of date.
7. A reading is only called live if its source is trusted, and a trusted spare is never passed over for a
   distrusted source.
8. Every reading that's shown is within its source's range, and is corrected exactly once, by the settings
   that the watcher last started with.
9. Whether anyone reads the log makes no difference to what's published.

Two more limits cut across several rules. A config that clears a source's record, or drops its reading,
starts its age and its calm period again, and a cleared record's freeze or loop has to be caught again
(1, 2 and 4). While `memory` can't be saved, `status` goes by the trust and the settings that were last
saved (7 and 8).

## Other rules that a user would notice
### Ages
- Ages run on a clock that includes suspend and ignores the date. Only across a reboot do they rely on the
  date, so then they get a `+`. If the machine lost the date, they lack the time from the last save of
  `memory` to the boot.
- New values are as old as the oldest date on or in their file, or 0s if that's in the future. A distrusted
  source's suspected replay is dated from when its values first appeared, with a `+`, and so is any return
  under `never_repeats`. A trusted source's suspected replay only gets the `+`.
- Nobody can tell a calm from the start of a freeze, so a steady value's age counts from when it first
  appeared, even while the counter advances. The time since the last update is shown beside it.
- Time that the watcher was stopped counts toward a calm period and a silence. Values that are the same
  before and after are taken to have been steady.
- A first sample has a `+`. So do new values if their file had gone unread for 5 seconds, whether it
  couldn't be used, a read hung or the watcher was away.
- An update is timed from when the watcher saw it, so a first sample was updated `0s ago`, whatever its age.
- A time outside the years 0 to 9999, as a file's modification time can be, is published as the nearer end
  of them. The age beside it stays exact.

### Updates
- The first sample of a new source, and the update that ends a silence, aren't good updates.
- Steady values are a good update only if the counter advanced. They never are after a freeze or a loop, or
  if they were already older than `clock_slack` when they were found.
- A counter may skip ahead, and may wrap to 0 from 255, 65,535 or 4,294,967,295. A modification time may
  be ahead of this machine's date.
- A file with no counter and no clock shows its program's activity only by its modification time. So
  rewriting or touching it holds off `silent` until the calm period ends, while its age keeps growing.
- A file that's missing, garbled, lacks a field or has a clock from before the year 0 is a missed update,
  and no fault in itself.
- The rhythm is the upper quartile of the last 16 gaps between updates. Until there are three, the watcher
  waits for `max_silence`.

### Values
- Values are compared by what they are, so 1.0 is 1, and an object's order doesn't matter. A number that's
  written as a whole one keeps all its digits, and any other is rounded to a 64-bit float. That goes for
  `min` and `max` too.
- Whether values are the same, for a freeze, a loop or a stuck counter, is judged before they're corrected.
  So two that round to the same millionth are still a change, unless they're within `noise`.
- A corrected value is rounded to the nearest millionth, and is what the remarks give too. `details` aren't
  corrected. It's worked out in 64-bit floats, so a whole number beyond 2^53 loses its last digits, and a
  value whose correction is too large for a float is a missed update.
- Only a source with a `scale` or an `offset` is rounded, even if that's a scale of 1 or an offset of 0.
  Writing one of those out beside the other setting is no change of settings. A `null` for either is refused.
- A value wavers if it's no more than `noise` from the reading and has the reading's `details`, whatever
  came out of range in between. So a slow drift adds up. Sources are compared by their readings, but loops
  and `counter_stuck` are judged on exact values.
- A wavering update is named `looping` or `counter_stuck` ahead of `frozen`, and `frozen` ahead of any other
  fault. Past its calm period the source needs new values, whichever is named.
- For every other rule, a value out of range is a steady update, so the calm period runs on, and coming
  back to the old reading is no change. Like any other fault, it keeps that update from being `outvoted`. A
  file that's left with one becomes `silent` or `rewritten`. After a reboot or new settings, it's `rebooted`
  or `unproven` until its next update.

### Loops
- An exact repeat has the same number of steady updates between its changes. It's suspected once it's
  longer than any that the source has made by chance, and then isn't a good update. It's a loop once it's
  6 longer than twice that record, or 16 longer if it has only two values, and always at 128 changes.
- For three laps, only the order of the changes counts, and a lap may have a value more than once. They're
  timed from when the watcher saw the first one's first value to when it saw the third one's last. A change
  that an earlier version saved is timed from when its values first appeared.
- A loop that skips some steps, or that the watcher misses some of, is still suspected. So the first two
  changes after a loop aren't good updates if the source has had those values before, and nor is a repeat
  that runs on from there.
- A caught loop's order is that of its lap, however few values it has, and lasts through any stop or
  reboot. For a replay of an older stretch, the lap is everything since that stretch.
- That order is forgotten at the third change that breaks it with no whole lap in order between them. Until
  then, it's taken up again from wherever a break lands, and three laps of any other order take its place.
  After a stop, it may go on from any of its values.
- Steady values are no repeat, even with `never_repeats`. A return that only that setting catches has no
  order, so it isn't held against a source once the setting is turned off.

### Related instruments
- Related instruments never get a source called frozen, but they can outvote it within its calm period.
- An instrument only helps to outvote another if it has moved since their dispute began. If its reading has
  a `+`, that takes two changes. A peer needn't have moved to hold one back.
- A source stays outvoted until it's trusted again, whatever faults come later, and till then it's nobody's
  peer. Otherwise two that were wrong together would let each other back.
- An outvoted source's update is held against what its peers have written by the same look. If it earns
  nothing, the source keeps the good updates that it had.
- Changes count toward giving way as the watcher sees them, and those of one look are one moment, whichever
  source is listed first. So one that's seen with the steady source's last doesn't count. Nor does a spare's
  first sample, but its first reading does if it follows a sample that was out of range.
- Sources only agree if they're numbers within a `tolerance`. A stop, a reboot or a silence neither supplies
  an agreement nor takes it away.

### A new config
- A source keeps its record if its `file`, `value` and `details` are the same. Sources that read the same
  values each keep their own. One that's renamed gets whichever owes most, preferring those with its counter
  and clock, and then those with its other settings.
- With the same `file` and `value`, an outvoted source stays so, and one that froze or looped still needs
  new values. An agreement lasts unless the reading is replaced or dropped.
- A reading is dropped if it's now out of range, if its new correction is too large for a float, or if it
  isn't a number and its source is given a `min`, a `max`, a `scale` or an `offset`.
- A last value that's no longer wavering or out of range becomes the reading, with a `+` and the age of the
  one that it replaces, and the calm period runs on. If there was none to replace, both count from when that
  value appeared.
- If a source is on values that it has gone back to when it's given `never_repeats`, it's `unproven`, and
  needs new values. Its age then counts from when the old ones first appeared, with a `+`.

### The state folder and the log
- `memory` is saved at each update, before that's published. It's also saved about every minute without
  one, and when the watcher stops.
- A `memory` file that fails its checksum is renamed to `memory.damaged`, and every source starts again as
  unproven.
- An earlier version's `memory` is still read, even with no checksum. If it has no times for a source's
  changes, the next is the first toward giving way. If it has no agreements, a spare needs three changes
  until one is seen.
- A full disk, or an instruments' folder that's missing, is logged and doesn't stop the watcher.
- A state folder that's removed or replaced is made, locked and filled again within about 5 seconds. If
  another watcher gets it first, this one logs that it can't write, and keeps trying.
- The watcher keeps up to 1,000 lines that its log has no room for, and drops the rest. Once the log is read
  again, it says how many were dropped. As it stops, it gives the log a second, and any lines left are lost.
