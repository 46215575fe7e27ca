# Reviews
Nothing here is still open. The second review's bugs 4 and 5, and both reviews' questions, are limits in
README.md. The other bugs are fixed.

## 2027-01-08, of acf26ec
I ran the built program on real files, with a second for each minute, and played both bugs again in
minutes through `Tower`. Unless a case says otherwise, each source writes once a minute with a rising
counter, and has a `calm` of 1h and the default settings.

Tried with no fault found:
- 400 corrections against exact fractions, extreme and refused settings, and recalibrating sources that
  share a field, are renamed, or have `noise`, a range or `never_repeats`.
- Files that are empty, cut short, doubled, deeply nested or near 1 MiB, texts with control characters,
  links, a named pipe, and `readings.json` as an instrument's file.
- Either folder removed or relinked, the state folder inside the instruments', 30,000 subfolders, and a
  neighboring file that's written without pause.
- 60 kills while busy, SIGSTOP, a second watcher, a `memory` cut short, and a log that's closed, full or
  a socket.

I didn't try a reboot, a change of the machine's date or a disk that hangs.

### Bugs, worst first
**1. A steady source gives way to a spare that has never changed, so a wind of 40 is shown as a live
0.**
- Input: the unit is km/h, and the tolerance is 10. The only source, a, gives 37, 38, 39 and 40 at
  minutes 0 to 3, and stays at 40. Just after minute 4, the watcher is restarted with a spare, b, added.
  b is iced, and only ever gives 0.
- Right answer: 40 from a, with `b disagrees`. README.md only has a source give way once another "has
  changed its values", three times or once, and b has had one value all along.
- What it did: from minute 7, it showed `0 km/h  live  b (a has stood still; a disagrees)`, and `status`
  exited with 0.
- It needs no restart. With both in the config from the start, and a tolerance of 5, a gives 21, 20, 19
  and 18, and stays at 18 %. b's file first appears at minute 4, and always has 90. A live 90 % is shown
  from b. If b's file is there from minute 0, the answer is rightly 18 % from a.

**2. Stopping the watcher makes a source give way, though no value has changed.**
- Input: the tolerance is 10. a and b both give 1, 2, 3 and 4 at minutes 0 to 3. From minute 4, a gives
  50. b gives 4 at minute 4, and 3 from then on. The watcher is stopped from minute 10 to minute 15,
  while both go on writing.
- Right answer: 50 from a, with `b disagrees`, once they're trusted again, as it was before the stop.
  The disagreement began with a's own jump, so by README.md b needs three changes, and it has made one.
- What it did: from minute 18, it showed `3 km/h  live  b (a has stood still; a disagrees)`, and
  `status` exited with 0.
- A test in src/spares.tests has a disagreement begin only when a new spare is live. Neither README.md
  nor NOTES.md says that a stop begins an old one again.

### For the owner to decide
README.md or NOTES.md allows each of these, but they could hurt a user. I saw each one.
1. **Should a stop of the watcher let an outvoted source back when its peers are slow?** a gives values
   near 111 each minute, and is outvoted by b and c, which write values near 11 every 5 minutes. The
   watcher is stopped for 8 minutes, and starts when their files are 4 minutes old. That makes both
   `old_file`, so neither is a peer. a was then shown live at 111.44, with no remark, and `status`
   exited with 0. All three had written on time throughout. It's a limit in README.md, but is what rule
   10 of NOTES.md is meant to stop.
2. **Should `status` warn when `memory` can't be saved?** A live source read 109, and the watcher was
   restarted with a `scale` of 3.6 and no room for `memory`. `readings.json` had 392.4, but `status`
   showed a live 109 and exited with 0. Later it called the working source `silent`. NOTES.md gives
   this, but its rule 15 says that every reading has the settings that the watcher last started with.
3. **Should a mistake in the config, once undone, clear what was known of a dead instrument?**
   - A source that's `frozen` at 4 is restarted with its `value` misspelled, and then with it put right.
     Three more counts made the same 4 live, with its age started again.
   - Iced cups with a `noise` of 0.2, a `min` of 0 and a `calm` of 10m have wavered near 0.1 for 9
     minutes. An `offset` of -2 drops their reading, and is taken out again. The age went from 9m to
     1m+, and they were live 17 minutes after their last real change. Rule 12 says that wavering
     restarts no calm period.
4. **Should a program that writes in bursts be trusted between them?** One that saved six new values in
   quick succession, and then rested, on a regular cycle, was given a rhythm of 0s. It was `silent` in
   every rest, and not live at 56 of 80 checks. No setting lengthens the wait.
5. Two limits that the owner has settled are as they were. Two anemometers stuck at 0 show a live 0 over
   a third that climbs to 44. Without `never_repeats`, a caught loop that skips one step in seven was
   live for 134 of 158 updates.

## 2027-01-08, of 96b86d8
The code is as it was at the review above, so I looked where that didn't, with the same defaults. I ran
the built program on real files, with a second or less for each minute, and played bugs 1 to 4 in minutes
through `Tower`. Reboots, changes of date and hung reads were only simulated.

Tried with no fault found:
- A reboot that keeps the date, the date set an hour either way under a running watcher, and the date set
  back under a stopped one.
- A read that hangs for five minutes, a save that does, and a real `fsync` held up for 12 seconds.
- Going on from the `memory` of five earlier builds, each with a frozen, a looping and a steady source.
- A byte order mark, bad UTF-8, doubled keys, one text escaped in two ways, extreme counts and
  modification times, and a detail with 100,000 members.

### Bugs, worst first
**1. A loop whose steps take an uneven time isn't caught, and its old values are shown as live and new.**
- Input: a replays 11, 17, 13, 19 and 15, always in that order, and skips none. Each value stays for one
  minute or two, by the toss of a coin.
- Right answer: `looping` from its third lap on, as it is when each stays for two minutes. README.md
  calls a loop "an exact repeat of earlier changes", and rule 6 of NOTES.md says that one doesn't stay
  live.
- What it did: it was live for 1,437 of 1,440 minutes. After 191 laps it read 19, with age 0s and no `+`.
  In the built program it was live at 297 of 300 checks, where `status` exited with 0.
- A little jitter is enough. A replay that steps every 85 to 95 seconds was live for 1,269 of 1,440
  minutes. At exactly 90 seconds, it was live for 20.
- Error codes do it too, though NOTES.md says that they're "no part of a loop". With a `min` of 0, and
  -999 put in before a random eighth of its steps, a caught loop was live at 211 of 300 checks.
- A test in src/repeats.tests has "the same values at another pace are no loop", but neither README.md
  nor NOTES.md says so. `never_repeats` does catch it.

**2. Touching its file makes a caught loop live again.**
- Input: a has no counter or clock. It gives 11, 17, 13, 19 and 15 in turn, one a minute from minute 0,
  and is caught at minute 10. Its file is given a `touch` half a minute after minutes 20 and 23.
- Right answer: at minute 26 it's `looping`, and reads 17 with age 25m+, as it does untouched. By SPEC.md,
  "a new modification time alone never makes a reading fresh", and by rule 1 it earns no trust.
- What it did: at minute 26 it showed a live 17, with age 0s and no `+`, and `status` exited with 0. It
  was live until minute 34. With a touch after a random fifth of its writes, it was live from minute 58 to
  the end of the run, at minute 119.

**3. A source gives way after one change of its spare, though it wasn't steady when they began to
disagree.** Unlike the two cases above, this needs no stop and no new spare.
- Input: the tolerance is 10, and a and b are fields of one file. Both give 17, 18, 19 and 20 at minutes
  0 to 3. At minute 4, a gives 28 and b gives 15. From minute 5, a stays at 28 and b at 14.
- Right answer: 28 from a, with `b disagrees`. The disagreement began with the write that changed a, so by
  README.md b needs three changes, and it has made one. That's what is shown if b has a file of its own,
  which is written just before a's.
- What it did: from minute 8, it showed `14 km/h  live  b (a has stood still; a disagrees)`, and `status`
  exited with 0.

**4. Setting the date forward while the watcher is stopped ages a new reading, and keeps its source out.**
- Input: a gives 22, 21, 20 and 19 at minutes 0 to 3, and 18 from minute 4. The watcher is stopped from
  10 seconds before minute 4 until 20 seconds after it. At 10 seconds after it, the date is set an hour
  ahead. There's no reboot.
- Right answer: at minute 35, a live 18 with an age of about 31m, as it is if the watcher isn't stopped.
  Rule 4 promises the true age "whatever happens to the watcher or the date", and README.md says that an
  age only relies on the date across a reboot.
- What it did: it showed `18  1h00m+  NOT LIVE` at once, and `18  1h31m+  NOT LIVE` at minute 35, after 30
  more updates with a rising counter. It waits for new values. README.md's proved rule that new values are
  as old as their file's date allows this, so the two disagree.

**5. A text stays the reading, and live, once its quantity is given a `unit` and a `tolerance`.**
- Input: a's quantity has neither. a gives 1, 2, 3 and 4, and then "ERR" from minute 4. Just after that,
  the watcher is restarted with a unit of km/h and a tolerance of 10.
- Right answer: no reading, as when a source is given a `min`. README.md says that "with either, its
  values have to be numbers".
- What it did: it showed `ERR km/h  live` for three more minutes, and `status` exited with 0. Then a was
  `silent`, and `readings.json` still had `"value":"ERR"` under that unit.

### For the owner to decide
README.md or NOTES.md allows each of these, but they could hurt a user. I saw each one.
1. **Should a counter alone make a reading live after a reboot that lost the date?** A source read 18, and
   the machine was off for three days. It started on its old date, which was put right two minutes later,
   and the source went on giving 18. It was live with age 6m+. With the date kept, it was `frozen`, with
   age 3d+. A machine with no clock battery would do this after any long power cut.
2. **Should one return to an earlier value keep a working source out for as long as it's steady?** A new
   humidity probe gives 18, 19, 20 and 18, and stays at 18 with a rising counter. After 50 minutes it was
   still `unproven`, and needed new values. With 21 in place of the second 18, it's live from minute 3.
3. **Should these ordinary files be usable?** Each is a missed update every time, with a remark:
   - one with `NaN` in a field that no source reads, as Python writes for a failed sensor, which loses
     every source in that file
   - one with a detail of `null`, such as a smoke's bearing when there's no smoke
   - one whose field has a dot in its name, such as `pm2.5`, which no config can name
