# Reviews

## 2027-01-08, of acf26ec
I ran the built program on real files, with a second for each minute, and played both bugs again in
minutes through `Tower`. Unless a case says otherwise, each source writes once a minute with a rising
counter, and has a `calm` of 1h and the default settings.

Tried with no fault found:
- 400 corrections against exact fractions, extreme and refused settings, and recalibrating sources that
  share a field, are renamed, or have `noise`, a range or `never_repeats`.
- Files that are empty, cut short, doubled, deeply nested or near 1 MiB, texts with control characters,
  links, a named pipe, and `readings.json` as an instrument's file.
- Either folder removed or relinked, the state folder inside the instruments', 30,000 subfolders, and a
  neighboring file that's written without pause.
- 60 kills while busy, SIGSTOP, a second watcher, a `memory` cut short, and a log that's closed, full or
  a socket.

I didn't try a reboot, a change of the machine's date or a disk that hangs.

### Bugs, worst first
**1. A steady source gives way to a spare that has never changed, so a wind of 40 is shown as a live
0.**
- Input: the unit is km/h, and the tolerance is 10. The only source, a, gives 37, 38, 39 and 40 at
  minutes 0 to 3, and stays at 40. Just after minute 4, the watcher is restarted with a spare, b, added.
  b is iced, and only ever gives 0.
- Right answer: 40 from a, with `b disagrees`. README.md only has a source give way once another "has
  changed its values", three times or once, and b has had one value all along.
- What it did: from minute 7, it showed `0 km/h  live  b (a has stood still; a disagrees)`, and `status`
  exited with 0.
- It needs no restart. With both in the config from the start, and a tolerance of 5, a gives 21, 20, 19
  and 18, and stays at 18 %. b's file first appears at minute 4, and always has 90. A live 90 % is shown
  from b. If b's file is there from minute 0, the answer is rightly 18 % from a.

**2. Stopping the watcher makes a source give way, though no value has changed.**
- Input: the tolerance is 10. a and b both give 1, 2, 3 and 4 at minutes 0 to 3. From minute 4, a gives
  50. b gives 4 at minute 4, and 3 from then on. The watcher is stopped from minute 10 to minute 15,
  while both go on writing.
- Right answer: 50 from a, with `b disagrees`, once they're trusted again, as it was before the stop.
  The disagreement began with a's own jump, so by README.md b needs three changes, and it has made one.
- What it did: from minute 18, it showed `3 km/h  live  b (a has stood still; a disagrees)`, and
  `status` exited with 0.
- A test in src/spares.tests has a disagreement begin only when a new spare is live. Neither README.md
  nor NOTES.md says that a stop begins an old one again.

### For the owner to decide
README.md or NOTES.md allows each of these, but they could hurt a user. I saw each one.
1. **Should a stop of the watcher let an outvoted source back when its peers are slow?** a gives values
   near 111 each minute, and is outvoted by b and c, which write values near 11 every 5 minutes. The
   watcher is stopped for 8 minutes, and starts when their files are 4 minutes old. That makes both
   `old_file`, so neither is a peer. a was then shown live at 111.44, with no remark, and `status`
   exited with 0. All three had written on time throughout. It's a limit in README.md, but is what rule
   10 of NOTES.md is meant to stop.
2. **Should `status` warn when `memory` can't be saved?** A live source read 109, and the watcher was
   restarted with a `scale` of 3.6 and no room for `memory`. `readings.json` had 392.4, but `status`
   showed a live 109 and exited with 0. Later it called the working source `silent`. NOTES.md gives
   this, but its rule 15 says that every reading has the settings that the watcher last started with.
3. **Should a mistake in the config, once undone, clear what was known of a dead instrument?**
   - A source that's `frozen` at 4 is restarted with its `value` misspelled, and then with it put right.
     Three more counts made the same 4 live, with its age started again.
   - Iced cups with a `noise` of 0.2, a `min` of 0 and a `calm` of 10m have wavered near 0.1 for 9
     minutes. An `offset` of -2 drops their reading, and is taken out again. The age went from 9m to
     1m+, and they were live 17 minutes after their last real change. Rule 12 says that wavering
     restarts no calm period.
4. **Should a program that writes in bursts be trusted between them?** One that saved six new values in
   quick succession, and then rested, on a regular cycle, was given a rhythm of 0s. It was `silent` in
   every rest, and not live at 56 of 80 checks. No setting lengthens the wait.
5. Two limits that the owner has settled are as they were. Two anemometers stuck at 0 show a live 0 over
   a third that climbs to 44. Without `never_repeats`, a caught loop that skips one step in seven was
   live for 134 of 158 updates.
