# lookout

A fire lookout relies on wind, humidity and camera files that small programs rewrite every minute. When
an instrument fails, its program may go on saving old readings under new dates. lookout is a Linux
watcher that notices. It catches frozen values, replayed loops and clocks that only appear to advance.
It publishes the best reading of each quantity with its true age, switches to a spare when it has to,
and says why it distrusts a source.

## Set up a lookout
Each instrument writes a JSON file in one folder, such as `{"seq": 41, "speed": 22.5}`. Write a config
that lists each *quantity* and its *sources*, best first:

    {"quantities": [{"name": "wind", "unit": "km/h", "tolerance": 15, "sources": [
      {"name": "mast", "file": "mast.json", "value": "speed", "counter": "seq", "calm": "20m"},
      {"name": "roof", "file": "roof.json", "value": "speed", "counter": "seq", "calm": "20m"}
    ]}]}

Here `value` names the field to publish, and `calm` is how long it may stay the same before it's called
frozen. Build the program with `stet build -o tmp/lookout`, and leave it watching:

    tmp/lookout watch --config lookout.json --instruments FOLDER --state STATE

A new source becomes live after three good updates. People can then run `tmp/lookout status --state STATE`,
and programs can read `STATE/readings.json`.

## Try it without instruments
The example's instruments write every second, and two of them fail after ten.

    stet build -o tmp/lookout
    example/instruments.sh tmp/in & instruments=$!
    tmp/lookout watch --config example/lookout.json --instruments tmp/in --state tmp/state & watcher=$!
    sleep 25
    tmp/lookout status --state tmp/state
    kill $watcher $instruments
    wait $watcher $instruments
    rm -r tmp/in tmp/state

After the watcher's log, the status looks like this, though the numbers may differ a little. A `+` means
that the reading may be older than is shown, as when it was there before the watcher was.

    QUANTITY  READING    AGE   STATE     SOURCE
    wind      25.5 km/h  0s    live      roof (mast is distrusted)
    humidity  18 %       24s+  live      mast
    smoke     none       16s+  NOT LIVE  north

    SOURCE         READING    AGE   UPDATED  RHYTHM  STATE
    wind/mast      22 km/h    15s   0s ago   1s      DISTRUSTED (frozen)
    wind/roof      25.5 km/h  0s    0s ago   1s      trusted
    humidity/mast  18 %       24s+  0s ago   1s      trusted
    smoke/north    none       16s+  0s ago   1s      DISTRUSTED (looping)

    wind/mast: its values were steady within 0.2 for 15s, past its calm period of 8s; needs 3 good updates with new values
    humidity/mast: steady for 24s, with a calm period of 2h00m
    smoke/north: it went back to values first seen 16s earlier; needs 3 good updates with new values

## What's proved, and what's only tested
The compiler proves the promises on the left for every source. They depend on the jobs on the right,
which are only tested, and the [limits](#limits) below still apply.

| Subject | Proved | Only tested |
|-|-|-|
| Age | A new date, a new count or wavering never makes a reading younger. A report gives each reading its recorded age. Setting the date doesn't move the clock for ages, until a reboot. | Reading the files and the clocks, telling whether values are the same, and most uses of `+` |
| Freezes | No source is found frozen within its calm period. After it, an update with no new values leaves the source distrusted. | Comparing a value with `noise` |
| Loops | A loop that's found is named at once. Once its order is remembered, each change that keeps to it is `looping`. With `never_repeats`, so is any return to remembered values. | Finding a loop and its order, following it over missed steps, and when it's forgotten |
| Silence and clocks | A live source is trusted, and has updated within `max_silence`. It loses that trust by an update that's late, has a clock outside `clock_slack`, or has a count that stuck or fell. | Learning a rhythm, catching a clock that goes back, and the names of these faults |
| Recovery | A distrusted source needs all its `recovery` updates, and dates alone earn none. New values that it has never given do earn one, if the update is sound and on time, and no other source is against it. | Earning trust by a counter |
| Outvoting | It takes two sources that agree to outvote a third, which then earns nothing while two peers agree and all its peers differ from it. | Comparing with `tolerance`, which sources have moved, and that three updates do outvote one |
| Spares | A quantity is live just when one of its sources is. It shows the first live one that doesn't give way. | How long counts as standing still, counting changes since then, and what's shown when none is live |
| Range and correction | Every reading in a report is in range, and is corrected exactly once. | The arithmetic, its rounding, and comparing with `min` and `max` |
| Restarts | If a source keeps its names, `file`, `value` and `details`, no restart, reboot or new config makes it live if `memory` didn't have it so, or makes a reading that it keeps any younger. | That `memory` reads back, even from an earlier version, and which record a renamed source gets |
| Commands | `watch` only publishes or saves after checking that it holds the state folder's lock. `status` only exits with 0 if it finds a watcher and every quantity is live. | The config, the lock itself, when `memory` is saved, the log, and the printed text and JSON |

The proofs don't rule out a crash, since indexes and arithmetic are checked as the program runs. Their
exact terms are in `src/*_steps.stet` and `src/report_truth.stet`, and `stet prove --list-claims` lists
them. The tests hold drawn stories against a separate model, simulate crashes and disk faults, and run
the built program on real files. Run both with `stet prove --thorough` and
`stet test --thorough --scripts`. [NOTES.md](NOTES.md) has the finer rules.

## Commands
**`watch`** runs until SIGTERM, SIGINT or SIGHUP. It wakes when a file is written, and also polls every
second. It writes only in the state folder:
- `readings.json` is replaced whole at each update, and about every 5 seconds. Its times are RFC 3339, and
  its ages are as of `published_at`. Don't believe it after `valid_until`, or if `is_watching` is false.
- `memory` has what the watcher has learned, so that a restart clears no source's record.

It logs each change of trust or source on standard error, and never waits for the log to be read.

**`status`** prints the tables, or with `--json` the form of `readings.json`. It works the ages out
afresh, so they're true even if the watcher has died or hung. It exits with 0 if the watcher is running
and every quantity is live, and otherwise with 1. Either command exits with 2 if it can't run.

## Settings
The config is read when the watcher starts. [example/lookout.json](example/lookout.json) is a fuller one.
A quantity has a `name` and its `sources`. It may have a `unit`, and a `tolerance` for how far its sources
may differ. Without a tolerance, they aren't compared.

An instrument's file is a JSON object of up to 1 MiB, and several sources may share one. A dot in a
field's name steps into a nested object.

| A source's setting | Meaning | Default |
|-|-|-|
| `name` | What to call it | required |
| `file` | Its file, below the instruments' folder | required |
| `value` | The field to publish: a number, a text, true or false | required |
| `calm` | How long its values may stay the same, such as `20m` | required |
| `details` | Other measured fields that count as its values, such as a frame's hash. None may hold its counter or clock | none |
| `counter` | A field that goes up with every measurement | none |
| `clock` | A field with the time of measurement, in RFC 3339 or seconds since 1970 | none |
| `clock_slack` | How far the file's dates may be from this machine's | `2m` |
| `max_silence` | The longest wait for an update, whatever rhythm is learned | `10m` |
| `recovery` | How many good updates a distrusted source needs, at least 2 | `3` |
| `never_repeats` | Whether going back to earlier values is always a replay, true or false | `false` |
| `noise` | How far its value may waver while it measures nothing. It can't go with `never_repeats` | none |
| `min`, `max` | The least and the most that it can really measure | none |
| `scale` | What to multiply its value by. It may be negative, but not 0 | `1` |
| `offset` | What to add to its value, after the scale | `0` |

With a `unit`, a `tolerance`, `noise`, `min`, `max`, `scale` or `offset`, the value has to be a number.
A source has to earn trust again after a change to any of its settings but its name.

- **`never_repeats`** suits a camera with its frame's hash in `details`. It could keep a coarse
  instrument out for good, such as a humidity in whole percents.
- **`noise`** suits an instrument that still wavers when it's dead, as iced cups do. A value within
  `noise` of the reading counts as steady. Hold the instrument still, and use the whole spread of what it
  gives, such as 0.2 for 0.0 to 0.2. Keep it well under what real weather changes by within `calm`.
- **`min` and `max`** keep an error code such as -999 from being published. The source keeps its last
  reading, which grows older.
- **`scale` and `offset`** convert a unit or take out a known error. With `"scale": 3.6`, 10.3 m/s reads
  37.08 km/h. Give `tolerance`, `noise`, `min` and `max` in the corrected unit. To recalibrate, edit the
  config and restart the watcher. The reading is corrected afresh, and keeps its age.

## Which reading is shown
A quantity shows its first trusted source that doesn't give way. With none trusted, it shows the youngest
reading as NOT LIVE. An age counts from when the values first appeared.

In a quantity with a `tolerance`, a trusted source gives way while all of these hold:
- Its values have stood still for longer than three of its usual gaps and a second, or than its
  `max_silence` if that's shorter.
- Every other live source differs from it by more than the tolerance.
- One of them has changed its values at least three times since this source last did. Once is enough if,
  since it last changed, this source has been seen live and agreeing with another live source.

The spare is then shown, with a remark such as `mast has stood still`. Giving way costs a source no trust.

## Why a source is distrusted
| Fault | What was seen |
|-|-|
| `unproven`, `rebooted` | The source or its settings are new, or the machine has restarted |
| `out_of_range` | A value below `min` or above `max`. It's named ahead of any other fault of that update |
| `frozen` | Updates with the same or only wavering values, for longer than `calm` |
| `looping` | An exact repeat of earlier changes that's too long for chance, or three laps in a row, at any pace, of five or more different values. After either, any change that keeps to that loop's order. With `never_repeats`, any change to values that it has given before |
| `silent` | No update for three of its usual gaps and a second, or for `max_silence` |
| `rewritten` | The same, while the file was touched or saved with its counter or clock stuck |
| `counter_stuck`, `counter_back` | New values under the same count, or a count that fell |
| `clock_crawls`, `clock_behind`, `clock_ahead`, `old_file` | A date that's off by more than `clock_slack` |
| `clock_back` | A date that went back, when this machine's didn't |
| `outvoted` | Three updates in a row that no trusted source agrees with, while two agree with each other |

A source returns after `recovery` good updates, and after a freeze or a loop they need new values. An
outvoted source earns nothing while two of its *peers* agree with each other and none agrees with it. Its
peers are the quantity's other sources whose updates aren't overdue, and that are trusted or only
`silent`, `rebooted`, `counter_back` or `unproven`.

## Limits
A dead instrument can pass for live in these ways:
- **One that wavers by more than its `noise` is live, and a single spare doesn't displace it.** The same
  goes for one whose `details` waver at all.
- Without `never_repeats`, the first few steps of a loop can't be told from chance, and are shown as live
  and new. **A loop that keeps skipping steps can pass for chance again.**
- **Without `never_repeats`, an uneven loop can go uncaught** if it has fewer than five values, or if three
  laps take more than 24 hours. With or without it, only a source's last 2,048 changes are remembered.
- Without `never_repeats`, values needn't be unseen to count after a freeze. So 0, 4 and 0 can bring back
  a mast that froze at 4. But a return that could start a loop earns nothing, so one that had climbed from
  1 to 4 still needs another update.
- With fewer than two peers, an outvoted source earns its way back, however wrong it is. **So a stop of
  the watcher can let it back,** if its peers write so seldom that their files are then found old.
- Two sources that are stuck within the tolerance of each other don't give way to a third. So two iced
  anemometers show a live 0 for their whole calm period.

A working instrument can be kept out in these ways:
- A distrusted source that goes back to an earlier value may be starting a loop, and may need new values.
  So a new probe that gives 18, 19, 20 and 18 is `unproven` for as long as it stays at 18.
- One that was out of range past its calm period needs new values, which can take a while in still
  weather. One that was caught taking turns between two values needs others.
- A program that writes in bursts is `silent` between them. No setting lengthens the wait.
- A file can't be used if it has `NaN` in any field, even one that no source reads, or `null` for a
  detail. Nor can a config name a field that has a dot in its name, such as `pm2.5`.

The machine's date can mislead the watcher:
- If it's set forward while the watcher is stopped, a value that was written just before looks older by as
  much. Its source is then kept out until its value changes.
- **After a reboot that loses the date, a counter can make a days-old value live again,** with a short age
  and a `+`. Putting the date right doesn't mend that age.

A new config can lose what was known:
- Changing `details` starts the age again with a `+`, and a loop has to be caught again.
- **A mistake in the config can clear the record of a dead instrument,** even once it's undone. If a frozen
  source is left out or its `value` is misspelled, its counter can then make the same value live. A range
  or a correction that drops a reading starts its age and its calm period again.
- Giving a quantity a `unit` or a `tolerance` doesn't drop a reading that's a text. So `ERR` stays live
  until its source is `silent`, and stays the reading until a number comes.

The disk can fail:
- A disk that hangs stops the watcher, and its readings expire. That includes a disk that its log is on.
- **`status` doesn't warn when `memory` can't be saved.** It shows what was last saved, perhaps live and
  with an earlier config's correction, and later calls a working source `silent`. The log says why, and
  `readings.json` is right as long as it can be written.
