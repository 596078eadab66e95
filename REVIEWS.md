# Reviews

## 2027-01-08, at fca927e: one small bug, in the report's wording

This review looked where the one below didn't. It found no wrong order, verdict or saved file.

### Bug
1. **`--each` says that a cut in a board's second trial boot came during "giving up".**
   - Input: `tmp/main examples/washer --each --cuts 1`, row 10 under "Power cuts when radio trips the power".
   - Right answer: "trying radio", as for the first trial boot in row 5. The power fails while the new
     image is on trial. The main board hasn't given up, and would confirm the radio if that trial passed.
   - It printed `10  giving up  1.4  5.0  1.0  3.1  retreats  all old  -  in radio's trial boot`, which
     contradicts itself. Every updated board has one such row. The rest of the row is right.

### Tried
- The rehearsal itself, against a separate model of the journal: 960 `--each` reports with 338,816 rows, for
  every order and set of updated boards, with `--cuts` 1 and 2, and 3 for one or two images. Some images were
  all 00 or all FF. Apart from the bug, every stage, waking version, response, ending and count agreed. So did
  the totals for `--cuts 5` on the washer, and for `--cuts` 4 to 6 with one image.
- 100 simulated machines that each took 100 bundles in a row, with failed trials and 72,667 cuts, in staging
  too. They always woke on the safe order, kept their old images until all had confirmed, and took the next
  update. A reset of the main board alone, with a board still on its trial image, also ended well.
- SIGINT, SIGTERM and SIGHUP during a rehearsal, a save that's cut short by a file size limit, and eight runs
  saving to one file at once. The file was always whole, and a stopped run left the old one.
- update.txt and fleet.txt cut at every byte, odd options and spellings of paths, and closed output.
- Four 16 MiB images with `--each` (6 s, 1 GiB of memory), and in a fleet of ten combinations (42 s, 537 MiB).
  An image just under 4 GiB still hasn't been tried, for lack of memory.

### For the owner to decide
Each was seen, and README.md or NOTES.md allows it or names the gap. The first four are on the simulated
machine, going from 1.0 to 2.0 in the order radio, display, motor, heater.

1. **A table that's changed mid-update can leave a machine that won't wash.** After staging, give the Start
   button a table that allows only 1.0 with 1.0. The update completes, erases all four old images, and Start
   is refused. README.md assumes that the table is kept. Should it be checked again before an erase?
2. **A retreat that stops doesn't always leave the machine "mixed but working",** as NOTES.md puts it. With
   radio and display confirmed, damage radio's new image, and fit a motor that has only 1.0, in its other slot.
   The retreat stops at the motor with `old_image_lost`. The radio stays dead, so there's no wash, though every
   board has a whole 1.0. You settled that this retreat stops. Is that so even when a board is dead?
3. **A spare part that already runs the new version leaves the update open for good.** With radio confirmed,
   fit a heater that has only 2.0, in the slot that the journal calls old. Display and motor switch, and all
   four run 2.0. Then the main board halts with `old_image_lost`, and refuses the next update with
   `update_in_progress`. Should a board that already runs its new version count as done?
4. **A mark that reads as set, and later as blank, needs service.** README.md assumes that a torn bit reads the
   same every time. With radio and display confirmed, let radio's confirmation read blank. The update halts
   with `damaged_journal`, mixed but working. If that happens after the update, the next one is refused.
5. **Two more slips in the input pass unnoticed.** `board heater 1.0 -> 1.1 motor.bin` gives two boards the
   same file, and is called safe and saved. And the washer's fleet.txt, cut after its third line, exits with 0
   and loses 340 machines. Only the report's counts show it.
6. **`--cuts 5` takes 29 minutes on examples/washer,** with no sign of progress. `--cuts 6` has 16 times as many
   runs, so it would take about 8 hours. README.md offers both, and gives times only up to 4.

## 2027-01-08, at fd56629: no bug found

### Tried
- 6,000 random folders, half with `--fleet`, against a separate model written from the tickets. They had
  `last` and `slot` lines, wildcards, ties, CR LF, and images that end at the edge of a page or a sector.
  Every order, count of machines, number of warnings, exit code and saved byte agreed.
- Bad `last` and `slot` lines, odd text and file names, empty images, an image replaced during a run, links,
  an `--out` that reaches an input by another name, and output that can't be written.
- On the simulated machine, each stray mark after each write or trial of an update or a retreat, alone and
  with an erased or foreign spare slot. The boards stayed on the safe order.
- A million `talk` lines (under 1 s), a 1 GiB image (1 minute, 8 GiB of memory) and `--cuts 4` (106 s). With
  `--cuts 1`, fleets of 1,000, 16,000 and 32,000 combinations took 5, 124 and 334 s. An image just under
  4 GiB and `--cuts` 5 and 6 weren't tried, for lack of memory and time.

### For the owner to decide
Each was seen, and follows README.md or NOTES.md or isn't ruled out by them. The first two matter most.

1. **A `last` line that can't be met still exits with 0 and saves.** Add `last display` to
   examples/washer/update.txt, and run it with `--out`. The display switches second, and the only notice
   is a warning on standard error, so a release script would ship it. A fleet does the same. Should it
   refuse? This is the open question in NOTES.md.
2. **A board that's replaced after a finished update blocks every later one.** Finish an update of all four
   boards, and fit a radio that runs another version, or the very same image from its other slot. The
   machine refuses a bundle that has its scheme, with `boards_disagree`. You settled that a contradicted
   journal needs service. But `--fleet` is meant for machines with replaced boards, and it counts them
   "to update" after rehearsing a machine that has none. Should a finished update block the next, or
   should replacing a board include clearing the journal?
3. **A fleet run downgrades a board without saying so.** With the washer's update.txt, the fleet line
   `5 1.4 5.0 1.0 9.0` takes radio 9.0 to 4.0. Its block just says "Safe order: radio, display, motor, heater".
4. **Damage to a board's record of which slot to boot can stop the machine.** With radio and display
   confirmed, clear a few bits of radio's record. It boots its old version beside the new display, which
   can't talk to it, and the main board halts with all four old images whole. After a finished update, the
   same damage leaves radio unable to boot. README.md names this gap. Should the main board repair it?
5. **Some damaged input passes unnoticed.** A motor.bin that's cut to 10 bytes is called safe, since
   update.txt states no size or checksum. And if fleet.txt's lines end with a lone CR, a comment hides all
   that follows: `1200 1.4 5.0 1.0 3.1 # a\r7 2.0 5.0 1.0 3.1\r` saves a bundle and never mentions the 7.

These gaps were seen too, and you've already settled them. With no `slot` line, a 64 MiB heater image is
called safe. A scheme that's wiped blank mid-update lets the next update erase an old image. A board that
dies after the last confirmation halts the update, though the old images are whole.
