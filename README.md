# fourboards

Plans and rehearses a two-slot firmware update of a washing machine's motor, display, heater and
radio boards. It finds an order in which they can switch one at a time and always talk to each
other, and emits it as a 92-byte boot journal scheme. It then runs the main board's update code on
simulated NOR flash, cutting the power at every write and failing every trial boot.

    stet build
    tmp/main examples/washer --out tmp/washer.scheme   # a safe order, and its rehearsal
    tmp/main examples/washer --each --cuts 1           # a line for each interruption
    tmp/main examples/deadlock                         # no safe order, and why

[test/washer.out](test/washer.out) is what the first run prints. In its table of cuts, the versions
are what the boards wake up on, and the last column counts how it ends when the recovery is cut too.

| Option | |
|-|-|
| `--out FILE` | Save the scheme, if there's a safe order and every rehearsed run was safe. |
| `--cuts N` | Rehearse up to N cuts in a row, from 1 to 6. The default is 2. 3 takes seconds, and 4 a minute. |
| `--each` | List each first cut on its own line, for the failed trials too. |

It exits with 1 if there's no safe order, 2 for bad input, 3 if output couldn't be written, and 4 if
the rehearsal found an unsafe run. Four images of 1 MiB take 0.2 s, and four of 16 MiB take 3 s. It
needs about eight times their total size in memory.

## The input
The folder has the new images and a file named update.txt, with a `board` line for each board.

    board motor 1.4 -> 2.0 motor.bin   # runs 1.4, and gets 2.0 from this file
    board radio 3.1                    # stays as it is
    talk motor 2.0 radio 3.1           # these versions can talk, in both directions
    talk heater * radio *              # * stands for any version

Two versions can talk only if a `talk` line says so.

## How an update goes
1. The main board copies each new image to its board's spare slot, and reads it back.
2. It writes the scheme to its journal. From here on, it continues or retreats by itself after a cut.
3. Each board in turn has a trial boot, and is switched for good and confirmed if that passes.
4. If a trial fails, or is cut short twice, the boards are switched back in reverse order.
5. Once every board has confirmed, the old images are erased.

Each step is recorded by a one-byte mark. The formats are at the top of src/scheme.stet,
src/journal.stet, src/progress.stet and src/bootloader.stet. The main board's code is
src/staging.stet, src/updater.stet and src/wash.stet, and src/machine.stet simulates the hardware.

## What's proved
- The drum starts only when every board has answered, and the table lets each pair of their versions
  talk. It does start then. Reading the table, and looking up one pair in it, are only tested.
- An order that's found works at the start, at the end and after each switch. If none is found, no
  order of the four boards does. No file is saved then, or when the rehearsal counts an unsafe run.
- The main board switches only the board whose turn the journal says it is, and to a new image only
  after a passed trial. Once it has recorded a failed trial, it only switches boards back. Each
  recovery ends.
- Boards that are switched that way, in a safe order, can all talk whenever the power fails and
  however often, and end all new or all old. That's proved of a model (src/recovery.stet), which
  assumes that the journal reads back as written and that a torn switch leaves one slot or the other.
- The updater erases an old image only when the journal has every board confirmed, and every updated
  board has just said that it runs its new image. Staging writes only to the other slot from the one
  that a board said it was running, and erases no slot while the journal shows an unfinished update.
- No bytes can crash the readers of a scheme, a slot or the journal's marks.

## What's only tested
- That the scheme and the journal read back as written, including every history of marks.
- The bootloaders, the simulated flash, the rehearsal's own verdicts and the report.
- The reasons that are given when there's no safe order, and that switching back and forth wouldn't
  have helped. Both are tried on all 4,096 tables of which board has to wait for which.
- That the whole update survives torn writes. The rehearsal also checks that on each run, with three
  patterns of torn bits. Nothing here has run on real hardware.
