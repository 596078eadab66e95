# fourboards

Plans and rehearses a two-slot firmware update of a washing machine's motor, display, heater and
radio boards. It finds an order in which they can switch one at a time and always talk to each
other, and emits it as a 92-byte boot journal scheme. It then runs the main board's update code on
simulated NOR flash, cutting the power at every write and failing every trial boot.

    stet build
    tmp/main examples/washer --out tmp/washer.scheme   # a safe order, and its rehearsal
    tmp/main examples/washer --each --cuts 1           # a line for each interruption
    tmp/main examples/washer --fleet                   # a plan for each combination in a fleet
    tmp/main examples/deadlock                         # no safe order, and why

[test/reports/washer.out](test/reports/washer.out) is what the first run prints. In its table of cuts, the versions
are what the boards wake up on, and the last column counts how it ends when the recovery is cut too.
Every cut in a board's trial boot says `trying BOARD`.

| Option | |
|-|-|
| `--out FILE` | Save the scheme, if there's a safe order and every rehearsed run was safe. With `--fleet`, save the bundle. |
| `--cuts N` | Rehearse up to N cuts in a row, from 1 to 6. The default is 2. 3 takes seconds, and 4 a minute. |
| `--each` | List each first cut on its own line, for the failed trials too. |
| `--fleet` | Plan for each combination in fleet.txt. It can't be used with `--each`. |

It exits with 1 if there's no safe order, 2 for bad input, 3 if output couldn't be written, and 4 if
the rehearsal found an unsafe run. Four images of 1 MiB take 0.2 s, and four of 16 MiB take 3 s. It
needs about eight times their total size in memory.

## The input
The folder has the new images and a file named update.txt, with a `board` line for each board.

    board motor 1.4 -> 2.0 motor.bin   # runs 1.4, and gets 2.0 from this file
    board radio 3.1                    # stays as it is
    talk motor 2.0 radio 3.1           # these versions can talk, in both directions
    talk heater * radio *              # * stands for any version
    slot motor 65536                   # each of its two slots has this many bytes
    last display                       # switches after all the others

Two versions can talk only if a `talk` line says so. A line ends at LF, CR LF or a lone CR, in any mix, and
at nothing else. The line numbers in messages count the same way.

Two boards with the same image file, by one name or through a link, are bad input. The message names the
first such pair by motor, display, heater, radio. Separate files with equal bytes are accepted.

Each board may have one `slot` line, anywhere in the file. The size is plain digits with no leading
zero, and a multiple of 4096 from 4096 to 4294967296. An image needs its own size plus a 256-byte header
page, and one that doesn't fit is bad input. **Without a `slot` line the size isn't checked,** so an
image that's too large for the real board can be called safe.

There may be one `last` line, anywhere in the file, which names one board. That board takes the last of
the scheme's four steps, even after a board that gets no image. Otherwise, where there's a choice, the
boards go by motor, display, heater, radio. The line has no effect if its board gets no new image.

**A safe order comes before the `last` line.** If there are safe orders but none ends on that board, you
get the same report, scheme and exit code as without the line, and a warning on standard error names two
versions that can't talk. So look for that warning, or at the order, before you ship.

## A fleet
With `--fleet`, the folder also has a fleet.txt. Each line is a count of machines, from 1 to 999999999
in plain digits, and then their motor, display, heater and radio versions. Versions, spacing, line
endings and comments are as in update.txt, and lines with the same combination are added together.

    1200 1.4 5.0 1.0 3.1

update.txt is checked first, and its starting combination is planned only if fleet.txt lists it. In each
combination, a board gets its new image unless it already runs that version, and the others stay as
they are. The order, the scheme and the rehearsal are those that this update would get alone. A
combination that needs no image is up to date if its boards can all talk, and otherwise has no safe order.
A `last` line applies to each combination by itself, and so does its warning.

The report has a block for each combination, most machines first. Ties go by version order, which is
by motor, display, heater and then radio, lowest first. After the whole report, the command exits with
4 if any run was unsafe, or else with 1 if any combination has no safe order, and then saves nothing.

`--out` saves one bundle for all the machines, with the schemes in version order of their starting
combinations (src/bundle.stet). Each rehearsed machine is offered the whole bundle. The main board asks
its boards, and takes the scheme that starts on their four versions. It refuses before any write if the
bundle is damaged, a board is silent or not exactly one scheme matches, and for any reason that it would
refuse that scheme alone. From there, the update goes as below.

With the washer's images, 1,000 combinations take a minute, or 2 s with `--cuts 1`, and 15,000 take 40 s
with `--cuts 1`. They're rehearsed one at a time, so large images need no more memory than in one update.

## How an update goes
**The table has to reach the machine first.** The scheme doesn't carry it. The main board refuses an
update, before any write, unless the table that its Start button uses allows the starting combination
and the one after each switch. The rehearsed main board has the table in update.txt.

1. The main board copies each new image to its board's spare slot, and reads it back.
2. It writes the scheme to its journal. From here on, it continues or retreats by itself after a cut.
3. Each board in turn has a trial boot, and is switched for good and confirmed if that passes.
4. If a trial fails, or is cut short twice, the boards are switched back in reverse order. That also
   happens if a board that confirmed a new image stops answering before all four steps are confirmed.
   If a board's old slot has lost its old version but the board answers with that version, as a replaced
   one may, it counts as switched back and nothing is written to it. Otherwise a retreat stops short if an
   old image is gone. It also stops if the boards contradict the journal.
5. Once every board has confirmed, the old images are erased. Before each one, all four boards have
   to answer with the versions that the scheme ends on.

While any board answers with a version that the scheme doesn't name for it, as a replaced board may,
nothing is tried, switched, erased or marked. The update goes on at a power-up when that's no longer so.

Each step is recorded by a one-byte mark. The formats are at the top of src/scheme.stet,
src/journal.stet, src/progress.stet and src/bootloader.stet. The main board's code is
src/staging.stet, src/bundle.stet, src/updater.stet, src/roll_call.stet and src/wash.stet, and
src/machine.stet simulates the hardware.

## Repairs
Once the journal says that an update has ended, on the new images or the old, a replaced board doesn't
usually matter: the next scheme or bundle is judged as if there were no journal. So the board may run any
version from either slot, as long as there's a scheme for the four versions.

These machines refuse every update until they're serviced. The Start button still goes by their versions.
- **The update may really be unfinished.** The boards contradict the journal, and an updated board runs
  that scheme's new image from its new slot while its old slot still holds its old version. That's so if
  you fit such a board after a retreat. It can also happen if a board is replaced after an update that
  went through, and a return to the old versions is cut short while its images are being copied.
- **The update is still open, and can't end.** That's so if a board was replaced partway through with one
  on a version that the scheme doesn't name, or a confirmed board with one that doesn't run the new image
  from the new slot. It's also so if a retreat comes to a board that neither runs its old version nor has
  it in its old slot, or if a board that it has passed no longer runs its own.
- **The journal is damaged.**

## What's proved
These rules go by the input as it was read. Splitting update.txt and fleet.txt into lines and words, and
reading a version number, are only tested, and so is that the kind of line ending changes no answer.
*Staging* is steps 1 and 2 above, and a *selector* is a board's record of which slot to boot.

- **The table** allows a pair of versions exactly when a `talk` line names it, either way round.
- **An image that doesn't fit** the size in its board's `slot` line gets no search, report or rehearsal,
  so nothing is saved. The size check passes any image that fits. Its message is only tested.
- **The drum** starts only when every board has answered, and the table lets each pair of their
  versions talk. It does start then.
- **An order** that's found works at the start, at the end and after each switch. If none is found, no
  order of the four boards does, and no file is saved. A scheme that's saved follows a safe order.
- **The board that goes last.** The board that a `last` line names takes the last step if it gets a new
  image and any safe order ends on it. Any choice that's left among the safe orders goes by motor,
  display, heater, radio. The same holds for each combination in a fleet. The warning is only tested.
- **The order that's shown.** The report, the rehearsal and the saved file are all given the same order.
  Putting it into words is only tested, and so is that the rehearsal follows the order that it's given.
- **A bundle is saved** only if every combination in fleet.txt is up to date, or has a scheme in the
  bundle that takes it to the new versions in a safe order. That scheme's rehearsal found no unsafe run,
  on a machine that was offered the very bytes that are saved. A combination is said to have no safe
  order only if it has none.
- **A machine that's offered a bundle** stages a scheme only if the bundle is whole, all four boards have
  answered with the versions that the scheme starts on, and no other scheme in it starts on those. It
  writes only by staging that one scheme, so all that's said of staging here applies. That it does take
  its scheme is only tested, and checked in each rehearsal.
- **An outdated table.** Staging writes nothing unless the table that it's given allows the starting
  combination and the one after each switch, and never blames a table that does. The rehearsal gives
  the same table to staging and to the Start button.
- **The main board** switches only the board whose turn the journal says it is. It switches to a new
  image only after a passed trial, and once the boards confirmed so far have said that they run their
  new images. Once it has recorded a failed trial, it only switches boards back. Each recovery ends.
- **A replaced board.** The main board asks every board before each step. If one answers with a version
  that the scheme doesn't name for it, nothing is tried, switched or marked. That the update goes on once
  that version has gone is only tested.
- **A confirmed board that dies.** If the main board finds one silent, and the other confirmed boards on
  their new images, it begins a retreat, or halts if all four steps are confirmed. It's only tested that
  it always looks for one, writes that retreat to the journal, and brings the board back.
- **A retreat** switches a board only to a slot that holds its old version, and goes past one without a
  switch only if it has just answered with that version. It never stops for want of the version that a
  board is running. That it then goes on to end all old is only tested.
- **An old image** is erased by the updater only when the journal has every board confirmed, every
  updated board has just said that it runs its new image, and every other its old version. Staging
  erases nothing until all four have answered with the versions that the scheme starts on, and writes
  only to the other slot from the one that a board said it was running. It writes nothing if it finds
  an open update or a damaged journal.
- **An update that has ended.** Staging writes nothing if an updated board answers with its new image from
  its new slot while its old slot holds its old version, unless the journal says that the update went
  through and every updated board bears that out. It blames an ended update only if there's such a board.
  That a repaired machine then does as one with no journal would is only tested.
- **Power cuts.** Opening the journal takes effect whole or not at all. From then on, however often the
  power fails and whichever bits tear, every board wakes up and they can all talk, and no old image is
  gone until every updated board has passed its trial and switched. Once the power stays on, they end
  all new or all old, and all old if an image never passes its trial. That's proved by running the
  main board's own code on the bytes of the journal and the selectors (src/power_cuts.stet), with
  these limits:
  - It doesn't rule out a needless retreat. Each rehearsal checks that an undisturbed update ends all new.
  - It assumes the hardware in src/model.stet. There, flash changes only when it's written, a torn
    bit reads the same every time, a slot keeps its image until it's written to, and no board dies or is
    replaced partway through.
  - It assumes that the main board keeps the table that it had when it accepted the update.
  - It starts once the new images are stored. Cuts while they're being copied are only tested.
  - It has its own copy of the loop in `updater.resume`, which is proved to do nothing but load the
    journal and take one action after another. A test compares the two.
  - It leaves out a run that panics, as one that programmed flash that isn't blank would.
- **Damage.** Whatever the journal's marks say, and whatever is in the slots that aren't selected, no
  step of an update or a retreat breaks a working machine: boards that are somewhere on the safe order
  stay on it, even if the power fails (src/damage.stet). The update may then stop unfinished. This has
  the limits above, and doesn't cover damage to the journal's scheme, to a selector or to an image that a
  board is running.
- **The rehearsal** calls a run safe only if what it sees of the machine is safe, both on waking and at
  the end, and the main board finishes with the boards all new or all old. With no cut and no fault
  that has to be all new, and while an image is made to fail, all old. If any run is unsafe, nothing is
  saved, and the command fails: with 4, once its report is printed. Which runs it makes is only tested:
  that it cuts at every write, as many times in a row as you asked, and makes each new image fail.
- **The formats.** A scheme, a bundle and every history of marks read back as written, and impossible
  marks are refused. So is a bundle with a wrong size or checksum, or with a scheme that can't be read.
  No bytes can crash the readers of a scheme, a bundle, a slot, a selector or the marks. That a
  scheme's bytes are laid out as src/scheme.stet says is only tested.

## What's only tested
- Reading the `board` lines and their images, that no two boards share an image file, which `slot` and
  `last` lines are refused, and the messages for bad input.
- That a run which succeeds does save its scheme or bundle, in the file that `--out` names.
- That an update with no `last` line gets the same report and bytes as it did before there was one.
- Reading and adding up a fleet's counts, and the order of its blocks and of a bundle's schemes. That a
  combination gets the same scheme and the same rehearsal as it would alone.
- That a damaged scheme in the journal is noticed, which is tried with each single bit flipped. Two
  kinds of damage can't be told from a cut while the journal is opened, and count as no journal: a
  scheme and its seal wiped wholly blank, and a damaged one beside marks that are blank or finished.
  After the first, another update may erase the old images of one that hadn't finished.
- That staging accepts a valid update and copies it correctly, and that a bootloader tells a whole
  image from a damaged one.
- The simulated machine, what the rehearsal sees of it, and the report.
- The reasons that are given when there's no safe order, and that switching back and forth wouldn't
  have helped. Both are tried on all 4,096 tables of which board has to wait for which.

## What's checked on each run
The rehearsal checks that your whole update, staging included, survives three patterns of torn bits.
It panics if a write crosses a page, or programs flash that isn't blank, or if a machine doesn't take
its own scheme from the bundle. Nothing here has run on real hardware.
