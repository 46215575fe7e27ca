# lookout

A Linux watcher that decides whether a fire lookout's instrument files are really live. It catches
frozen values, replayed loops and clocks that only appear to advance. It publishes the best reading
of each quantity with its true age, switches to a spare when needed, and says why it distrusts a source.

## Try it
The example's instruments write every second, and two of them fail after ten.

    stet build -o tmp/lookout
    example/instruments.sh tmp/in &
    tmp/lookout watch --config example/lookout.json --instruments tmp/in --state tmp/state &
    sleep 25
    tmp/lookout status --state tmp/state
    kill $!

The status looks like this. A `+` means that the reading may be older than can be shown, as when it
was there before the watcher was.

    QUANTITY  READING    AGE   STATE     SOURCE
    wind      25.5 km/h  0s    live      roof (mast is distrusted)
    humidity  18 %       25s+  live      mast
    smoke     none       16s+  NOT LIVE  north

    SOURCE         READING    AGE   UPDATED  RHYTHM  STATE
    wind/mast      22 km/h    15s   0s ago   1s      DISTRUSTED (frozen)
    wind/roof      25.5 km/h  0s    0s ago   1s      trusted
    humidity/mast  18 %       25s+  0s ago   1s      trusted
    smoke/north    none       16s+  0s ago   1s      DISTRUSTED (looping)

    wind/mast: its values were frozen for 15s, past its calm period of 8s; needs 3 good updates with new values
    humidity/mast: steady for 24s, with a calm period of 2h00m
    smoke/north: it went back to values first seen 16s earlier; needs 3 good updates with new values

## Commands
**`watch`** runs until SIGTERM, SIGINT or SIGHUP. It wakes on inotify's write events, also polls every
second, and logs each change of trust or source on standard error. It writes only in the state folder:
- `readings.json` is for other programs. It's replaced whole at each update, and about every 5
  seconds. Its ages are as of `published_at`, so don't believe it after `valid_until`, or if
  `is_watching` is false. Every time in it is RFC 3339.
- `memory` has what the watcher has learned, so a restart clears no source's record. It's saved at
  each update, about every minute without one, and when the watcher stops.

The watch never waits for its log to be read. It keeps up to 1,000 lines that there's no room for, and
drops the rest. Once the log is read again, it says how many were dropped.

**`status`** prints the tables, or with `--json` the form of `readings.json`. It works the ages out
afresh, so they're true even if the watcher has died or hung. It exits with 0 if the watcher is running
and every quantity is live, and otherwise with 1. Either command exits with 2 if it can't run.

## Which reading is shown
A quantity shows its first trusted source that doesn't give way. With none trusted, it shows the
youngest reading as NOT LIVE. An age counts from when the values first appeared, on a clock that
includes suspend and ignores the date. Only across a reboot does it rely on the date, so then it gets
a `+`. If the machine lost the date, the age lacks the time from the last save of `memory` to the boot.

In a quantity with a `tolerance`, a trusted source gives way while all of these hold, however the
disagreement began:
- Its values have stood still for longer than three of its usual gaps and a second, or than its
  `max_silence` if that's shorter.
- Every other live source differs from it by more than the tolerance.
- One of them has changed its values at least three times since this source last did. Once is enough
  if, since it last changed, this source has been seen live and agreeing with another live source.

Changes that are seen together are one moment, whichever source is listed first, and a spare's first
sample is never a change. A stop, a reboot or a silence neither supplies an agreement nor takes it away.
So a spare needs three changes against a source that nothing has agreed with, however late it became live.

The status and `readings.json` then show the spare, with a remark such as `mast has stood still`.
Giving way costs a source no trust, and never gets it called frozen within its calm period.

Nobody can always tell which of two instruments is right, so the rule has a limit: **a failed
instrument whose values waver by more than its `noise` isn't displaced by a single spare.** It's shown,
with a remark such as `roof disagrees`.

## The config
See [example/lookout.json](example/lookout.json). It's read when the watcher starts. A quantity has a
`name` and its `sources`, best first. It may have a `unit`, and a `tolerance` for how far its sources
may differ. With either, its values have to be numbers. Without a tolerance, they aren't compared.

An instrument's file is a JSON object of up to 1 MiB, and several sources may share one. A dot in a
field's name steps into a nested object.

| A source's setting | Meaning | Default |
|-|-|-|
| `name` | What to call it | required |
| `file` | Its file, below the instruments' folder | required |
| `value` | The field to publish: a number, a text, true or false | required |
| `calm` | How long its values may stay the same, such as `20m` | required |
| `details` | Other measured fields that count as its values, such as a frame's hash. None may hold its counter or clock | none |
| `counter` | A field that goes up with every measurement | none |
| `clock` | A field with the time of measurement, in RFC 3339 or seconds since 1970 | none |
| `clock_slack` | How far the file's dates may be from this machine's | `2m` |
| `max_silence` | The longest wait for an update, whatever rhythm is learned | `10m` |
| `recovery` | How many good updates a distrusted source needs, at least 2 | `3` |
| `never_repeats` | Whether going back to earlier values is always a replay, true or false | `false` |
| `noise` | How far its value may waver while it measures nothing. It can't go with `never_repeats` | none |
| `min`, `max` | The least and the most that it can really measure | none |
| `scale` | What to multiply its value by. It may be negative, but not 0 | `1` |
| `offset` | What to add to its value, after the scale | `0` |

Set `never_repeats` for a source whose `value` and `details` together never come back while it works,
such as a camera with its frame's hash in `details`. Leave it off for a coarse instrument, such as a
humidity in whole percents, which it could keep out for good.

Set `noise` for an instrument whose value still wavers when it's dead, as iced cups' does. A value wavers
if it's no more than `noise` from the source's reading, with the same `details`. That counts as steady,
so the reading keeps its value and grows older, and sources are compared by their readings. Any other
value is new, so a slow drift adds up. Loops and `counter_stuck` are still judged on exact values.

To choose `noise`, hold the instrument still, and take the whole spread of what it gives, from lowest to
highest, since the reading may be at either end. For cups that give 0.0 to 0.2, that's 0.2. Keep it well
under what real weather changes by within `calm`, or a working instrument will be called frozen.

Set `min` and `max` to keep an error code, such as a humidity of -999, from being published. A value
outside them never becomes a reading, so the source keeps its last one, growing older, or has none. For
every other rule it's a steady update, so the calm period runs on, and coming back to the old reading
is no change. A source that stays out of range past its calm period needs new values to get back, as
one that froze does. That can keep a mended probe out for a while in still weather.

Set `scale` and `offset` to put a source in its quantity's unit, or to take out a known error. A spare
anemometer that writes m/s stands in for a mast in km/h like this, and its 10.3 then reads 37.08:

    {"name": "roof", "file": "roof.json", "value": "speed", "calm": "20m", "scale": 3.6}

For a humidity probe that reads 2 too high, set `"offset": -2`. The corrected value is the number times
`scale`, plus `offset`, rounded to the nearest millionth. It's what the status, `readings.json` and the
remarks give, and what's held against `tolerance`, `noise`, `min` and `max`, so give those in the
quantity's unit. `details` aren't corrected. A value whose correction is too large for a 64-bit float is
a missed update. To recalibrate, edit the config and restart the watcher. The reading is corrected
afresh as soon as it has started, and keeps its age.

With `noise`, `min`, `max`, `scale` or `offset`, a source's value has to be a number. If you change one
of them, it has to earn trust again, and a reading that's now out of range is dropped. If its last value
is no longer wavering or out of range, that becomes the reading, with a `+` and the age of any that it
replaces.

## Why a source is distrusted
| Fault | What was seen |
|-|-|
| `unproven`, `rebooted` | The source or its settings are new, or the machine has restarted |
| `out_of_range` | A value below `min` or above `max`. It's named ahead of any other fault of that update |
| `frozen` | Updates with the same or only wavering values, for longer than `calm` |
| `looping` | An exact repeat of earlier changes, at least 6 longer than twice its longest chance repeat. Or three laps in a row, at any pace, of five or more different values. After either, any change that keeps to that loop's order. With `never_repeats`, any change to values that it has given before |
| `silent` | No update for three of its usual gaps and a second, or for `max_silence` |
| `rewritten` | The same, while the file was touched or saved with its counter or clock stuck |
| `counter_stuck`, `counter_back` | New values under the same count, or a count that fell |
| `clock_crawls`, `clock_behind`, `clock_ahead`, `old_file` | A date that's off by more than `clock_slack` |
| `clock_back` | A date that went back, when this machine's didn't |
| `outvoted` | Three updates in a row that no trusted source agrees with, while two agree with each other |

Loops are looked for in a source's last 2,048 changes. An exact repeat has the same number of steady
updates between its changes. For three laps, only the order of the changes counts, whatever steady
updates, touches or values out of range come between them, but all three have to come within 24 hours.

Once a loop is caught, every change that keeps to its order is `looping` too, at any pace, however few
values it has, and through any stop or reboot. So an instrument that's caught taking turns between two
values needs others to get back.

With `never_repeats`, values that a source goes back to are `looping` at once, and their age counts from
their first appearance, with a `+`. Steady values aren't a repeat, and have their `calm`.

From being outvoted until it's trusted again, through any stop, reboot or later fault, a source earns
nothing by an update while two of its peers agree with each other and none agrees with it. Its peers are
the quantity's other sources whose updates aren't overdue, and that are trusted or only `silent`,
`rebooted`, `counter_back` or `unproven`. They needn't have moved.

## Limits
Of dead instruments and loops:
- **A dead instrument that wavers by more than its `noise` still passes for live.** So does one whose
  `details` waver at all.
- Without `never_repeats`, the first few steps of a loop can't be told from chance, so until it's caught
  they're shown as live and new. They get a `+` once the repeat is longer than any that the source has
  made by chance. **A loop that keeps skipping steps can pass for chance again, and be live.**
- **Without `never_repeats`, an uneven loop can go uncaught if it has fewer than five values,** or if
  three laps take more than 24 hours or 2,048 changes. A working instrument may do just the same.
- After a freeze, values needn't be unseen to count, unless the source has `never_repeats`. So a mast
  that's frozen at 4 is live again once it reads 0, 4 and 0.
- With fewer than two peers, an outvoted source earns its way back as any other does, however wrong it
  is. That's so if the others never return, or have a fault such as `rewritten` or `old_file`. **So a stop
  of the watcher can let it back,** if its peers write so seldom that their files are then found old.
- Two sources that are stuck within the tolerance of each other don't give way to a third. So two iced
  anemometers show a live 0 for their whole calm period.

Of working instruments that are kept out:
- A distrusted source that goes back to an earlier value may be starting a loop, and may need new values.
  So a new probe that gives 18, 19, 20 and 18 is `unproven` for as long as it stays at 18.
- A program that writes in bursts is given the rhythm of its bursts, and so is `silent` between them. No
  setting lengthens the wait.
- A file can't be used if it has `NaN` in any field, even one that no source reads, or `null` for a
  detail. Nor can a config name a field that has a dot in its name, such as `pm2.5`.

Of the date:
- If the date is set forward while the watcher is stopped, a value that was written just before that looks
  older by as much. Its source is then kept out until its value changes.
- **After a reboot that loses the date, a counter can make a days-old value live again,** with a short age
  and a `+`. Putting the date right doesn't mend that age.

Of a new config:
- Changing `details` starts the age again with a `+`, and a loop has to be caught again.
- **A mistake in the config can clear what was known of a dead instrument,** even once it's undone. A
  frozen source that's restarted with its `value` misspelled has no record, so its counter can make the
  same value live. And a range or a correction that drops a reading starts its age and calm period again.
- Giving a quantity a `unit` or a `tolerance` doesn't drop a reading that's a text. So `ERR` stays live
  until its source is `silent`, and stays the reading until a number comes.

Of the state folder:
- A disk that hangs stops the watcher, and its readings expire. That includes a disk that its log is on.
- `status` doesn't warn when `memory` can't be saved. It shows what was last saved, perhaps live and with
  an earlier config's correction, and later calls a working source `silent`. The log says why, and
  `readings.json` is right as long as it can be written.

## What's proved, and what's tested
The proofs are about the steps that the watcher takes on the whole station, for every source in it.
Their terms are in src/source_steps.stet, src/station_steps.stet and src/report_truth.stet. They don't
rule out a crash. Below, values are *new* unless they stay the same, waver or are out of range.

Proved of a reading's age:
- Values that aren't new leave a source's reading and its calm period as they are, whatever date or
  counter comes with them. Only a loop redates that reading, and it's then no younger, with a `+`.
- New values are exactly as old as the oldest date on or in their file, or 0s if that's in the future.
  Only a distrusted source's can be older. They then have a `+`, and the date that the same values came
  with before.
- A first sample has a `+`. So do new values that are found after the watcher was away, or their file
  was unreadable, for 5 seconds. The `+` after a hung read of another file, or on a suspected replay, is
  only tested, and so is that other readings have none.
- Until a reboot, setting the date doesn't move the clock that ages are measured on. That clock never
  goes back.

Proved of losing trust:
- An update that's out of range is named `out_of_range`.
- After the calm period, an update with no new values leaves the source owing its whole `recovery`, in
  new values. A source is never found frozen within `calm` of its last new values.
- Whatever a source's `noise`, each exact change in range is searched for a loop, and a loop that's
  found is named `looping` at once. That it's found as soon as it would be without `noise` is only
  tested.
- Once a loop's lap is remembered, a change to the values that come next in it is `looping`, and so on
  round it. No steady update, touch, value out of range, stop or reboot loses its place, and nor does a
  config with the same `noise`, range and correction. Finding the lap is only tested. So are following it
  over steps that were skipped or missed, and when it's forgotten.
- With `never_repeats`, a change to remembered values that are in range is `looping`. They're at least
  as old as their first appearance, with a `+`, and the source earns nothing until it has other values.
  That 2,048 changes are remembered is only tested.
- A source is only outvoted if no other live source agrees with it, and two that have moved agree with
  each other. What counts as having moved, and that three such updates do outvote it, are only tested.

Proved of earning it back:
- A source that loses trust owes `recovery` good updates, and each look at its file pays off at most
  one. That takes new values, or a new count if it hasn't frozen or looped since it was last trusted.
  New dates alone earn nothing.
- It owes them all again after an update that's late, is dated outside `clock_slack`, or has a count
  that stuck or fell. A modification time may be ahead, and a count may wrap.
- Values that it has never given before do pay one off, if they're new, and the update has none of those
  faults, has no clock that went back, and isn't disputed by every other live source. Such an update
  costs nothing within `calm` if it's steady, or wavers to a value that it hasn't given before. That a
  counter earns trust on steady values is only tested.
- The exception is an outvoted source. Until it's trusted again, it earns nothing by a look that ends
  with two peers that agree, and none that agrees with it. A peer that only got back from being outvoted
  in the same look may count or not. **A stop can still let it back,** by leaving it without two peers,
  as when slow ones are found with an `old_file`.

Proved of one restart, with or without a reboot or a new config, against what `memory` holds:
- A source with the same names, `file`, `value` and `details` owes no less than it did, or else its
  whole `recovery`. It isn't live unless it was, and it's still outvoted if it was. After a reboot, or a
  change to any of its other settings, it owes its whole `recovery`.
- With the same `noise`, `min`, `max`, `scale` and `offset`, it has the same reading, no younger and
  with any `+` that it had.
- If one of those five has changed, its reading is corrected afresh from what the instrument gave, or
  dropped if it's now out of range or can't be corrected. A last value that's now neither wavering nor
  out of range becomes the reading, with a `+`, and no younger than the one that it replaces.
  Remembering whether that value had the reading's `details` is only tested.
- **A dropped reading's age is forgotten.** The next reading may look younger and start another calm
  period, even if the instrument has only wavered. How it's dated by a later config is only tested.
- Only `never_repeats` can redate a reading, as it's turned on or the range or correction changes.
  Noticing then that the source has gone back to earlier values is only tested.
- A renamed source gets a record of the same `file`, `value` and `details`. Which one, if there are
  several, is only tested.
- **A source has no record if its `file`, `value` or `details` weren't in the last config,** as when it
  was left out or misspelled there. It owes its whole `recovery`. But changing `details` doesn't let a
  counter vouch for a value that had frozen or looped, and one that was outvoted stays so.

Proved of a report:
- Every reading in it has the age that's recorded for it, and is within its source's range.
- Every reading in it is what its instrument gave, corrected once by the source's `scale` and `offset`,
  or just as it was given if there are none. The arithmetic and its rounding are only tested, and so is
  that a value too large to correct is a missed update.
- Its times are within the years 0 to 9999, and exact unless they'd be outside them.
- A live reading's source is trusted, and was seen to update within `max_silence`. The reading's age is
  no more than `calm`, `max_silence` and `clock_slack` together. Every source that isn't live has a
  fault.
- It calls a quantity live just when one of its sources is, and then has a live source's reading. It has
  a reading whenever any source does.

Proved of giving way:
- A live quantity shows its first live source that doesn't give way. A source gives way just when it has
  stood still for too long, and agrees with no other live source, while one of those has changed three
  times since, or once if the source has been agreed with. How long is too long, how far apart is too
  far, and counting the changes since a given time are only tested.
- A source has been agreed with just if, as a look at all the files ends, it's live and agrees with
  another live source, or it had been agreed with and has no new values. Time, a stop and a reboot don't
  alter that. Whether a new config drops an agreement along with its reading is only tested.
- Each update with new values, after a spare's first sample, counts as a change, and nothing else does.

Proved of the commands:
- `watch` starts afresh only if `memory` is missing or damaged. Each round reads the clocks before it
  judges the files, and publishes and saves just the outcome. It tries to save any news before it
  publishes it. What counts as news is only tested.
- `watch` only publishes or saves after finding that it holds the state folder's lock, or taking it. It
  only gives up on a locked folder after finding that another watcher has it.
- `status` brings `memory` up to the present before it reports. It only exits with 0 if it finds a
  watcher running and every quantity live. **It knows only what was last saved,** so while `memory`
  can't be saved, it can show a live reading with an earlier config's `scale` and `offset`.

Only tested:
- Reading the files, the clocks and the config, and the hash that says whether values are the same.
- Comparing numbers with a tolerance, a noise or a range.
- Learning rhythms, and so what's late.
- Catching loops and clocks that go back, and naming any fault that isn't named above.
- Which reading is shown when none is live, and the printed text and JSON.
- When `memory` is saved, that it reads back unless it's damaged, and that an earlier version's opens.
- Telling from the lock whether a watcher is running, and noticing that the state folder was replaced.
- That an unread log holds nothing up.

Drawn stories check each source's trust and age, and which is shown, against a separate model
(src/model.tests). Some have one source with loops, bad clocks, files with no counter or clock,
restarts, reboots, new configs and changes of date, and are also checked against what really happened.
Others have two or three sources that disagree. Further stories take an outvoted source, one that never
repeats, and ones with a noise, a range and a changing correction, through stops and reboots. Others
replay loops at an uneven pace, through touches and error codes. There are also simulated crashes and
disk faults, and the built program is run on real files, pipes and signals. Indexes and arithmetic are
checked at run time.
