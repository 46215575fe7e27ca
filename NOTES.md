# Notes

## Open questions about the spec
None.

## Rules that must always hold
Each *limit* here is one that the owner has accepted, and that README.md gives.

1. A new date on an old reading never makes it younger, and never earns its source any trust.
   *Limit:* a source whose record a config has cleared starts again from its file's date.
2. Steady values aren't called frozen within their source's calm period.
3. A distrusted source needs several good updates to return, and any fault starts the count again.
   *Limits:* a working source can stay out, if it writes in bursts, stays on a value that it went back to,
   has a file that can't be used, or was aged by a change of date.
4. Every reading that's shown carries its true age, whatever happens to the watcher or the date.
   *Limits:* a date that's set forward while the watcher is stopped can make it too old. A reboot that
   loses the date, or a config that clears its record or drops it, can make it too young, with a `+`.
5. A reading is only called live if its source is trusted, and a trusted spare is never passed over
   for a distrusted source. *Limit:* while `memory` can't be saved, `status` goes by the trust that was
   last saved.
6. A source that has frozen, looped or gone quiet doesn't stay live, and the watcher says why.
   *Limits:* a loop can pass for live if it keeps skipping steps, or is uneven and either slow or of fewer
   than five values. So can a frozen value, for another calm period, after a config that cleared its
   record. One that would have been found frozen can too, after a reboot that lost the date.
7. A source that stands still, and agrees with no other, gives way to a live spare that keeps moving,
   whatever value it stuck at. *Limit:* two that are stuck together agree, so neither gives way.
8. Giving way costs a source no trust, and never gets it called frozen within its calm period.
9. A source with `never_repeats` is never live on values that it has gone back to, and they never look
   younger for it.
10. No stop or reboot lets an outvoted source back while two peers agree with each other and none
    agrees with it. *Limit:* a stop can leave it without two peers, if slow ones are found with an
    `old_file`.
11. Whether anyone reads the log makes no difference to what's published.
12. Wavering never makes a reading younger, never restarts a calm period, and never brings a frozen
    source back. *Limit:* once a config has dropped its reading, the next starts both age and calm afresh.
13. No reading that's shown is outside its source's range.
14. Setting `noise` never delays the catching of a loop.
15. Every reading that's shown is corrected exactly once, by the settings that the watcher last started
    with. *Limit:* while `memory` can't be saved, `status` has the settings that it was last saved with.
16. A source that has never had a `scale` or an `offset` is shown and judged by its values as they are.
17. A caught loop is never live while it keeps its order, at any pace, whatever touches its file.
    *Limit:* it has to be caught again after a config that changes its `details` or clears its record.
18. An instrument that wavers among four values or fewer is first called `looping` only for an exact
    repeat at the same pace, or by `never_repeats`.
19. A source never gives way unless README.md's rule says that it does.

## Other rules that a user would notice
- Nobody can tell a calm from the start of a freeze, so a steady value's age counts from when it first
  appeared, even while the counter advances. The time since the last update is shown beside it.
- Related instruments never get a source called frozen. But within its calm period, two moving
  instruments that agree can outvote it, and it gives way to a spare by README.md's rule.
- Changes count toward giving way as the watcher sees them. One that's seen in the same look as the
  steady source's last doesn't count. A first reading does, if it follows a sample that was out of range.
  If `memory` has no times for a source's changes, as one from an earlier version doesn't, its next
  change is the first.
- Sources only agree, for giving way, if they're numbers within a `tolerance`. An agreement lasts through
  a new config, unless that replaces or drops the reading. A `memory` from an earlier version has none,
  so a spare needs three changes until one is seen.
- The first sample of a new source, and the update that ends a silence, aren't good updates.
- Steady values are a good update only if the counter advanced. They never are after a freeze or a
  loop, or if they were already older than `clock_slack` when they were found.
- A file with no counter and no clock shows its program's activity only by its modification time. So
  rewriting or touching it holds off `silent` until the calm period ends, while its age keeps growing.
- Time that the watcher was stopped counts toward a calm period and a silence. Values that are the
  same before and after are taken to have been steady.
- The rhythm is the upper quartile of the last 16 gaps between updates. Until there are three, the
  watcher waits for `max_silence`.
- Values are compared by what they are, so 1.0 is 1, and an object's order doesn't matter. A number
  that's written as a whole one keeps all its digits, and any other is rounded to a 64-bit float.
  That goes for `min` and `max` too.
- A value only wavers if its `details` are those of the reading, whatever came out of range in between.
- A wavering update is named `looping` or `counter_stuck` ahead of `frozen`, and `frozen` ahead of any
  other fault. Past its calm period the source needs new values, whichever is named.
- Values out of range are no part of a loop, and like any other fault they keep that update from being
  `outvoted`. A file that's left with one becomes `silent` or `rewritten`. After a reboot or new limits,
  it's `rebooted` or `unproven` until its next update.
- A value that new settings make the reading leaves the calm period running. If there was no reading to
  replace, its age and its calm period count from when that value appeared.
- A reading that isn't a number is dropped when its source is given a `min`, a `max`, a `scale` or an
  `offset`. So is one whose new correction is too large for a float. A `unit` or a `tolerance` drops none.
- Whether values are the same, for a freeze, a loop or a stuck counter, is judged before they're
  corrected. So two that round to the same millionth are still a change, unless they're within `noise`.
- A correction is worked out in 64-bit floats, so a whole number beyond 2^53 loses its last digits.
- A `scale` of 1 or an `offset` of 0 still asks for a number, and rounds it. Writing one out beside the
  other setting is no change of limits. A `null` for either is refused.
- A counter may skip ahead, and may wrap to 0 from 255, 65,535 or 4,294,967,295.
- Without `never_repeats`, a repeat of only two values has to be 16 changes long to be a loop, and one
  of 128 always is. A repeat that's longer than any that ended by chance isn't a good update.
- A lap may have a value more than once. Three laps are timed from when the watcher saw the first one's
  first value to when it saw the third one's last. A change that an earlier version saved is timed from
  when its values first appeared.
- A loop that skips some steps, or that the watcher misses some of, is still suspected. So the first
  two changes after a loop aren't good updates if the source has had those values before, and nor is
  a repeat that runs on from there.
- A caught loop's order is that of its lap. For a replay of an older stretch, the lap is everything
  since that stretch. The order is forgotten at the third change that breaks it with no whole lap in
  order between them. Until then, it's taken up again from wherever a break lands, and three laps of any
  other order take its place. After a stop, it may go on from any of its values.
- A return that only `never_repeats` catches has no order, so it isn't held against a source once the
  setting is turned off.
- If a source is on values that it has gone back to when it's given `never_repeats`, it's `unproven`,
  and needs new values. Its age then counts from when the old ones first appeared, with a `+`.
- An instrument only helps to outvote another if it has moved since their dispute began. If its
  reading has a `+`, that takes two changes.
- A source that's still outvoted is nobody's peer, even if its latest fault is `silent`, `rebooted`,
  `counter_back` or `unproven`. Otherwise two that were wrong together would let each other back.
- An outvoted source's update is held against what its peers have written by the same look. If it earns
  nothing, the source keeps the good updates that it had. It stays outvoted through a new config, if
  its `file` and `value` are the same.
- A file that's missing, garbled, lacks a field or has a clock from before the year 0 is a missed
  update, and no fault in itself.
- A time outside the years 0 to 9999, as a file's modification time can be, is published as the nearer
  end of them. The age beside it stays exact.
- New values get a `+` if their file had gone unread for 5 seconds, whether it couldn't be used, a read
  hung or the watcher was away.
- A source keeps its record through a change of config if its `file`, `value` and `details` are the
  same. Sources that read the same values each keep their own. One that's renamed gets whichever owes
  most, preferring those with its counter and clock, and then those with its limits.
- A `memory` file that fails its checksum is renamed to `memory.damaged`, and every source starts again
  as unproven. One from an earlier version, with no checksum, is still read.
- A full disk, or an instruments' folder that's missing, is logged and doesn't stop the watcher.
- A watcher that's stopping gives its log a second to be read, and any lines that are left are lost.
- An update is timed from when the watcher saw it, so a first sample was updated `0s ago`, whatever its
  age.
- A state folder that's removed or replaced is made, locked and filled again within about 5 seconds. If
  another watcher gets it first, this one logs that it can't write, and keeps trying.
