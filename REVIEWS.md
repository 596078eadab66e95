# Reviews

## 2027-01-08, at fd56629: no bug found

### Tried
- 6,000 random folders, half with `--fleet`, against a separate model written from the tickets. They had
  `last` and `slot` lines, wildcards, ties, CR LF, and images that end at the edge of a page or a sector.
  Every order, count of machines, number of warnings, exit code and saved byte agreed.
- Bad `last` and `slot` lines, odd text and file names, empty images, an image replaced during a run, links,
  an `--out` that reaches an input by another name, and output that can't be written.
- On the simulated machine, each stray mark after each write or trial of an update or a retreat, alone and
  with an erased or foreign spare slot. The boards stayed on the safe order.
- A million `talk` lines (under 1 s), a 1 GiB image (1 minute, 8 GiB of memory) and `--cuts 4` (106 s). With
  `--cuts 1`, fleets of 1,000, 16,000 and 32,000 combinations took 5, 124 and 334 s. An image just under
  4 GiB and `--cuts` 5 and 6 weren't tried, for lack of memory and time.

### For the owner to decide
Each was seen, and follows README.md or NOTES.md or isn't ruled out by them. The first two matter most.

1. **A `last` line that can't be met still exits with 0 and saves.** Add `last display` to
   examples/washer/update.txt, and run it with `--out`. The display switches second, and the only notice
   is a warning on standard error, so a release script would ship it. A fleet does the same. Should it
   refuse? This is the open question in NOTES.md.
2. **A board that's replaced after a finished update blocks every later one.** Finish an update of all four
   boards, and fit a radio that runs another version, or the very same image from its other slot. The
   machine refuses a bundle that has its scheme, with `boards_disagree`. You settled that a contradicted
   journal needs service. But `--fleet` is meant for machines with replaced boards, and it counts them
   "to update" after rehearsing a machine that has none. Should a finished update block the next, or
   should replacing a board include clearing the journal?
3. **A fleet run downgrades a board without saying so.** With the washer's update.txt, the fleet line
   `5 1.4 5.0 1.0 9.0` takes radio 9.0 to 4.0. Its block just says "Safe order: radio, display, motor, heater".
4. **Damage to a board's record of which slot to boot can stop the machine.** With radio and display
   confirmed, clear a few bits of radio's record. It boots its old version beside the new display, which
   can't talk to it, and the main board halts with all four old images whole. After a finished update, the
   same damage leaves radio unable to boot. README.md names this gap. Should the main board repair it?
5. **Some damaged input passes unnoticed.** A motor.bin that's cut to 10 bytes is called safe, since
   update.txt states no size or checksum. And if fleet.txt's lines end with a lone CR, a comment hides all
   that follows: `1200 1.4 5.0 1.0 3.1 # a\r7 2.0 5.0 1.0 3.1\r` saves a bundle and never mentions the 7.

These gaps were seen too, and you've already settled them. With no `slot` line, a 64 MiB heater image is
called safe. A scheme that's wiped blank mid-update lets the next update erase an old image. A board that
dies after the last confirmation halts the update, though the old images are whole.
