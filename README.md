# fourboards

A washing machine has motor, display, heater and radio boards. Each has two firmware slots: it boots from
one, and the other is spare. Not every version can talk to every other, so the boards have to switch to
their new images in the right order, and the power may fail at any point on the way.

fourboards is a command for whoever releases such an update. It finds a *safe order*, in which the boards
can all talk at the start and after each switch. It writes that order as a 92-byte *scheme* for the *main
board*, a fifth board that carries out the update and isn't updated itself. The main board keeps the scheme
and its progress in a *journal*, so that it can continue or retreat after a power cut. Before it saves
anything, fourboards rehearses the main board's code on simulated flash, cutting the power at every write
and failing every trial boot. If there's no safe order, it says why and changes nothing.

Read the [limits](#limits) before you ship an update with it.

## An example
The folder examples/washer has four new images, and this update.txt:

    # What each board runs now, and the image that it's to get.
    board motor   1.4 -> 2.0 motor.bin
    board display 5.0 -> 5.1 display.bin
    board heater  1.0 -> 1.1 heater.bin
    board radio   3.1 -> 4.0 radio.bin

    # The new motor needs the new display, which still understands the old motor.
    talk motor 1.4 display 5.0
    talk motor 1.4 display 5.1
    talk motor 2.0 display 5.1

    # The new heater needs the new motor.
    talk heater 1.0 motor *
    talk heater 1.1 motor 2.0

    # The new display needs the new radio.
    talk display 5.0 radio *
    talk display 5.1 radio 4.0

    # These boards never talk to each other, so any versions will do.
    talk motor * radio *
    talk heater * display *
    talk heater * radio *

From the top of the project, build the command and run it on that folder:

    stet build
    tmp/main examples/washer --out tmp/washer.scheme

It saves the scheme in tmp/washer.scheme, and prints a report in four parts. The first is the order.

    Safe order
      1. radio 3.1 -> 4.0
      2. display 5.0 -> 5.1
      3. motor 1.4 -> 2.0
      4. heater 1.0 -> 1.1

The second has the scheme's bytes. Its table says what the main board does next, and what it would have to
undo, once each board has passed its trial boot and been confirmed.

    Boot journal scheme: 92 bytes, with 17 one-byte marks to record progress
      46424a3103030001000000040000000000941100007077fc9f01050000000000
      05000100000028230000762856ed000100040000000200000000007017000008
      89d10c02010000000000010001000000dc0500002962830417a432cf

      last confirmed  to continue           to retreat
      nothing         try radio             restore radio
      radio           try display           restore display, radio
      display         try motor             restore motor, display, radio
      motor           try heater            restore heater, motor, display, radio
      heater          erase the old images  never
      The main board retreats if a trial fails, or is cut short 2 times.
      It also retreats if a confirmed board stops answering.

The third says what comes of each power cut. The cuts are numbered, and neighbors with the same outcome
share a row.

    Power cuts when every trial passes, and the versions that wake up
         cuts  during               motor  display  heater  radio  main board  ends on  if cut again
         1-84  staging radio        1.4    5.0      1.0     3.1    is idle     all old  -
       85-244  staging display      1.4    5.0      1.0     3.1    is idle     all old  -
      245-352  staging motor        1.4    5.0      1.0     3.1    is idle     all old  -
      353-384  staging heater       1.4    5.0      1.0     3.1    is idle     all old  -
      385-400  opening the journal  1.4    5.0      1.0     3.1    is idle     all old  -
      401-413  trying radio         1.4    5.0      1.0     3.1    continues   all new  1,144 new, 156 old
      414-417  trying radio         1.4    5.0      1.0     4.0    continues   all new  336 new, 5 old
      418-430  trying display       1.4    5.0      1.0     4.0    continues   all new  923 new, 156 old
      431-434  trying display       1.4    5.1      1.0     4.0    continues   all new  268 new, 5 old
      435-447  trying motor         1.4    5.1      1.0     4.0    continues   all new  702 new, 156 old
      448-451  trying motor         2.0    5.1      1.0     4.0    continues   all new  200 new, 5 old
      452-464  trying heater        2.0    5.1      1.0     4.0    continues   all new  481 new, 156 old
      465-468  trying heater        2.0    5.1      1.1     4.0    continues   all new  132 new, 5 old
      469-476  erasing old radio    2.0    5.1      1.1     4.0    continues   all new  232 new
      477-484  erasing old display  2.0    5.1      1.1     4.0    continues   all new  168 new
      485-492  erasing old motor    2.0    5.1      1.1     4.0    continues   all new  104 new
      493-497  erasing old heater   2.0    5.1      1.1     4.0    continues   all new  40 new
      498-500  erasing old heater   2.0    5.1      1.1     4.0    is idle     all new  -

The four versions are those that the boards wake up on. The main board then continues, retreats or is idle,
and "ends on" says where that leads if the power stays on. It's idle after a cut in *staging*, when the
images are being copied and the journal opened, so the old images go on running and the update has to be
offered again. The last column counts the endings when the recovery is cut too. Every cut in a board's
trial boot says `trying BOARD`.

The fourth part makes each new image fail in two ways, and then adds up all the runs.

    Failed trial boots
      failed trial boot            ends on  with power cuts too
      radio fails its self-test    all old  107 old
      radio trips the power        all old  157 old
      display fails its self-test  all old  1,047 old
      display trips the power      all old  1,242 old
      motor fails its self-test    all old  2,828 old
      motor trips the power        all old  3,168 old
      heater fails its self-test   all old  5,450 old
      heater trips the power       all old  5,935 old

    With no cut and no failed trial, the boards end on all new.
    Of 25,817 runs in all, 4,831 ended on the new images, 20,986 on the old, and 0 were unsafe.

**Look first for "0 were unsafe" in the last line.** A run that ends on the old images is safe, since the
machine still works. An unsafe one is marked `UNSAFE` in the tables, and then nothing is saved.

When there's no safe order, the report gives the reason. `tmp/main examples/deadlock` prints this:

    No safe order
      motor 2.0 can't talk to display 5.0, so display has to go before motor.
      display 5.1 can't talk to heater 1.0, so heater has to go before display.
      heater 1.1 can't talk to motor 1.4, so motor has to go before heater.

## Options and exit codes
| Option | What it does |
|-|-|
| `--out FILE`, `-o FILE` | Saves the scheme, if there's a safe order and every rehearsed run was safe. With `--fleet`, it saves the bundle. |
| `--cuts N` | Rehearses up to N cuts in a row, from 1 to 6. The default is 2. |
| `--each` | Lists each first cut on its own line, for the failed trials too. |
| `--fleet` | Plans for each combination in fleet.txt. It can't be used with `--each`. |

The command exits with 0 if all went well, 1 if there's no safe order, 2 for bad input, 3 if output couldn't
be written, and 4 if the rehearsal found an unsafe run.

## Writing update.txt
| Line | What it says |
|-|-|
| `board motor 1.4 -> 2.0 motor.bin` | The motor runs 1.4, and gets 2.0 from this file. |
| `board radio 3.1` | The radio stays on 3.1. |
| `talk motor 2.0 radio *` | These versions can talk, in both directions. `*` stands for any version. |
| `slot motor 65536` | Each of the motor's two slots has this many bytes. |
| `last display` | The display should switch after all the others. |

The lines may come in any order, and `#` starts a comment. A line ends at LF, CR LF or a lone CR, in any
mix, and at nothing else. The line numbers in messages count the same way. A version is MAJOR.MINOR or
MAJOR.MINOR.PATCH, each up to 65535 with no leading zero, and 1.4 is the same as 1.4.0.

Every board needs one `board` line, and at least one has to get a new image. That may be a lower version,
but not the same one. An image's name has no space or `#`, and is inside the folder. Two boards with the
same image file, by one name or through a link, are bad input. The message names the first such pair by
motor, display, heater, radio. Separate files with equal bytes are accepted.

The `talk` lines make up the *table*. Two versions can talk only if a line says so.

Each board may have one `slot` line. The size is plain digits with no leading zero, and a multiple of 4096
from 4096 to 4294967296. An image needs its own size plus a 256-byte header page, and one that doesn't fit
is bad input.

There may be one `last` line. Its board takes the last of the scheme's four steps, even after a board that
gets no image. Otherwise, where there's a choice, the boards go by motor, display, heater, radio. The line
has no effect if its board gets no new image. If there are safe orders but none ends on that board, you get
the same report, scheme and exit code as without the line, and a warning on standard error names two
versions that can't talk.

## Updating a fleet
Machines in the field don't all run the same versions. List them in the folder's fleet.txt, as
examples/washer does:

    # How many machines run each combination. This file is read only with --fleet.
    # count motor display heater radio
    1200    1.4   5.0     1.0    3.1
    300     1.4   5.0     1.0    4.0  # The radio was replaced.
    40      2.0   5.1     1.1    4.0

Each line is a count of machines, from 1 to 999999999 in plain digits, and then their four versions.
Versions, spacing, line endings and comments are as in update.txt, and lines with the same combination are
added together. `tmp/main examples/washer --fleet --out tmp/washer.bundle` then prints this:

    1,200 on motor 1.4, display 5.0, heater 1.0, radio 3.1
      Safe order: radio, display, motor, heater
      Of 25,817 runs in all, 4,831 ended on the new images, 20,986 on the old, and 0 were unsafe.
    300 on motor 1.4, display 5.0, heater 1.0, radio 4.0
      Safe order: display, motor, heater
      Of 12,672 runs in all, 3,318 ended on the new images, 9,354 on the old, and 0 were unsafe.
    40 on motor 2.0, display 5.1, heater 1.1, radio 4.0
      Up to date
    Machines: 1,500 to update, 40 up to date, 0 with no safe order

update.txt is checked first, and its starting combination is planned only if fleet.txt lists it. In each
combination, a board gets its new image unless it already runs that version, and the others stay as they
are. The order, the scheme and the rehearsal are those that this update would get alone. A combination that
needs no image is up to date if its boards can all talk, and otherwise has no safe order. A `last` line
applies to each combination by itself, and so does its warning.

The report has a block for each combination, most machines first. Ties go by version order, which is by
motor, display, heater and then radio, lowest first. After the whole report, the command exits with 4 if
any run was unsafe, or else with 1 if any combination has no safe order, and then saves nothing.

`--out` saves one *bundle* for all the machines, with the schemes in version order of their starting
combinations. Each rehearsed machine is offered the whole bundle. The main board asks its boards, and takes
the scheme that starts on their four versions. It refuses before any write if the bundle is damaged, a board
is silent or not exactly one scheme matches, and for any reason that it would refuse that scheme alone.

## How an update goes
**The table has to reach the machine first,** since the scheme doesn't carry it. The main board refuses an
update, before any write, unless the table that its Start button uses allows the starting combination and
the one after each switch. The rehearsed main board has the table in update.txt. It also refuses if another
update is unfinished, the journal is damaged, or a board isn't running the version that the scheme starts on.

1. The main board copies each new image to its board's spare slot, and reads it back.
2. It writes the scheme to its journal, which ends staging. From here on, it records each step by a
   one-byte *mark*, and continues or retreats by itself after a cut.
3. Each board in turn has a trial boot. If that passes, the board is switched for good and confirmed. A
   switch rewrites the board's *selector*, which is its record of which slot to boot.
4. If a trial fails, or is cut short twice, the boards are switched back in reverse order. That also
   happens if a board that confirmed a new image stops answering before all four steps are confirmed.
   If a board's old slot has lost its old version but the board answers with that version, as a replaced
   one may, it counts as switched back and nothing is written to it. Otherwise a retreat stops short if an
   old image is gone. It also stops if the boards contradict the journal.
5. Once every board has confirmed, the old images are erased. Before each one, all four boards have
   to answer with the versions that the scheme ends on.

While any board answers with a version that the scheme doesn't name for it, as a replaced board may,
nothing is tried, switched, erased or marked. The update goes on at a power-up when that's no longer so.

Once the journal says that an update has ended, on the new images or the old, a replaced board doesn't
usually matter: the next scheme or bundle is judged as if there were no journal. So the board may run any
version from either slot, as long as there's a scheme for the four versions. The exception is under
[machines that need service](#machines-that-need-service).

## What's proved
The compiler proves these rules for every input, under the [assumptions](#what-the-proofs-assume) below.

### The machine never washes with an incompatible pair of boards
- The table allows a pair of versions exactly when a `talk` line names it, either way round.
- The Start button starts the drum exactly when every board has answered, and the table lets each pair of
  their versions talk.
- Staging writes nothing unless the table that it's given allows the starting combination and the one after
  each switch, and never blames a table that does. The rehearsal gives the same table to staging and to the
  Start button.

### You get a safe order if there is one
- An order that's found works at the start, at the end and after each switch. If none is found, no order of
  the four boards does, and no file is saved.
- The board that a `last` line names takes the last step if it gets a new image and any safe order ends on
  it. Any choice that's left among the safe orders goes by motor, display, heater, radio.
- Both of those hold for each combination in a fleet too.

### Only a safe, rehearsed update is saved
- The report, the rehearsal and the saved file are all given the same safe order.
- An image that doesn't fit the size in its board's `slot` line gets no search, report or rehearsal, so
  nothing is saved. The size check passes any image that fits.
- The rehearsal calls a run safe only if what it sees of the machine is safe, both on waking and at the end,
  and the main board finishes with the boards all new or all old. With no cut and no fault that has to be
  all new, and while an image is made to fail, all old.
- If any run is unsafe, nothing is saved, and the command fails: with 4, once its report is printed.
- A bundle is saved only if every combination in fleet.txt is up to date, or has a scheme in the bundle that
  takes it to the new versions in a safe order. That scheme's rehearsal found no unsafe run, on a machine
  that was offered the very bytes that are saved.

### A machine takes only its own scheme
- A machine that's offered a bundle stages a scheme only if the bundle is whole, all four boards have
  answered with the versions that the scheme starts on, and no other scheme in it starts on those. It writes
  only by staging that one scheme, so all that's said of staging here applies.
- A scheme, a bundle and every history of marks read back as written, and impossible marks are refused. So
  is a bundle with a wrong size or checksum, or with a scheme that can't be read.
- No bytes can crash the readers of a scheme, a bundle, a slot, a selector or the marks.

### A power cut leaves a working machine
- Opening the journal takes effect whole or not at all.
- From then on, however often the power fails and whichever bits tear, every board wakes up and they can all
  talk, and no old image is gone until every updated board has passed its trial and switched.
- Each recovery ends. Once the power stays on, the boards end all new or all old, and all old if an image
  never passes its trial.
- The main board switches only the board whose turn the journal says it is. It switches to a new image only
  after a passed trial, and once the boards confirmed so far have said that they run their new images. Once
  it has recorded a failed trial, it only switches boards back.

### No old image is erased too soon
- An update erases an old image only when the journal has every board confirmed, every updated board has
  just said that it runs its new image, and every other its old version.
- Staging erases nothing until all four boards have answered with the versions that the scheme starts on,
  and writes only to the other slot from the one that a board said it was running. It writes nothing if it
  finds an open update or a damaged journal.
- After an update has ended, staging writes nothing if an updated board answers with its new image from its
  new slot while its old slot holds its old version, unless the journal says that the update went through
  and every updated board bears that out. It blames an ended update only if there's such a board.

### An update doesn't make damage or a repair worse
- Whatever the journal's marks say, and whatever is in the slots that aren't selected, no step of an update
  or a retreat breaks a working machine. Boards that are somewhere on the safe order stay on it, even if the
  power fails. The update may then stop unfinished.
- The main board asks every board before each step. If one answers with a version that the scheme doesn't
  name for it, nothing is tried, switched or marked.
- If the main board finds a confirmed board silent, and the other confirmed boards on their new images, it
  begins a retreat, or halts if all four steps are confirmed.
- A retreat switches a board only to a slot that holds its old version, and goes past one without a switch
  only if it has just answered with that version. It never stops for want of the version that a board is
  running.

### What the proofs assume
They all go by the input as it was read.

The proofs about power cuts and damage run the main board's own code on the bytes of the journal and the
selectors. They start once the new images are stored, and they assume the following:
- The hardware is as in src/model.stet. There, flash changes only when it's written, a torn bit reads the
  same every time, a slot keeps its image until it's written to, and no board dies or is replaced partway
  through.
- The main board keeps the table that it had when it accepted the update.
- The run doesn't panic, as one that programmed flash that isn't blank would.
- There's no damage to the journal's scheme, to a selector or to an image that a board is running.
- Their copy of the loop in `updater.resume` matches the real one, which is proved to do nothing but load
  the journal and take one action after another. A test compares the two.

## What's only tested
- **Reading the input** is only tested. That covers splitting both files into lines and words, that the kind
  of line ending changes no answer, and reading versions, `board` lines, images and a fleet's counts, which
  are added up. It also covers that no two boards share an image file, which `slot` and `last` lines are
  refused, and every message for bad input.
- **The report's words** are only tested. So are the warning about a `last` line, and the order of a fleet's
  blocks. The reasons why there's no safe order, and that switching back and forth wouldn't have helped, are
  tried on all 4,096 tables of which board has to wait for which.
- **Saving** is tested to happen when a run succeeds, in the file that `--out` names. The layout of a
  scheme's bytes and the order of a bundle's schemes are only tested too, and so is that a combination gets
  the same scheme and rehearsal as it would alone.
- **Which runs the rehearsal makes** is only tested: that it follows the order that it's given, cuts at every
  write, as many times in a row as you asked, and makes each new image fail. So are the simulated machine
  and what the rehearsal sees of it.
- **That an update goes ahead** is only tested: that a machine does take its scheme from a bundle, that
  staging accepts a valid update, copies it correctly and survives cuts while it does, and that there's no
  needless retreat.
- **Noticing damage** is only tested, both in an image, by its bootloader, and in the journal's scheme, which
  is tried with each single bit flipped.
- **Getting going again** is only tested. That covers that an update goes on once an unplanned version has
  gone, that a retreat which passes a board without a switch ends all old, and that a repaired machine does
  as one with no journal would. It also covers that the main board always looks for a confirmed board that
  has died, writes that retreat to the journal, and brings the board back.

## What's checked on each run
The rehearsal checks that your whole update, staging included, survives three patterns of torn bits, and
that it ends all new if nothing disturbs it. It panics if a write crosses a page, or programs flash that
isn't blank, or if a machine doesn't take its own scheme from the bundle.

## Limits
Nothing here has run on real hardware.

### What the command doesn't catch
- Without a `slot` line an image's size isn't checked, so one that's too large for the real board can be
  called safe.
- A truncated image isn't noticed, since update.txt gives no size or checksum. Nor is a fleet.txt that has
  lost its last lines, so check the report's count of machines.
- A fleet run downgrades a board without saying so, if it runs a higher version than its new image.
- A `last` line that can't be met gets only a warning, and the scheme is still saved. So look for that
  warning, or at the order, before you ship.

### What the main board doesn't catch
- A table that's changed mid-update isn't checked again. The update can then finish, and erase the old
  images, on versions that the Start button refuses.
- A damaged selector isn't repaired. Its board may boot the wrong version, or not boot at all.
- Two kinds of damage to the journal can't be told from a cut while it's opened, and count as no journal: a
  scheme and its seal wiped wholly blank, and a damaged one beside marks that are blank or finished. After
  the first, another update may erase the old images of one that hadn't finished.

### Machines that need service
In these cases the main board leaves the update as it is, and refuses every other until the machine is
serviced. The Start button still goes by the running versions.
- **The journal is damaged.** A mark that reads as set, and later as blank, can be enough for that, even
  after the update has ended.
- **The update is still open, and can't end.** That can come about in several ways:
  - A board is replaced partway through with one on a version that the scheme doesn't name, or a confirmed
    board with one that doesn't run the new image from the new slot.
  - A spare part that has only the new version is fitted mid-update. That can leave the update open even
    though all four boards end up on their new versions.
  - A retreat comes to a board that neither runs its old version nor has it in its old slot, or a board that
    it has passed no longer runs its own.
  - A board dies after the last confirmation, when it's too late to retreat.
- **The journal says that the update has ended, but it may really be unfinished.** The boards contradict the
  journal, and an updated board runs that scheme's new image from its new slot while its old slot still
  holds its old version. That's so if you fit such a board after a retreat. It can also happen if a board is
  replaced after an update that went through, and a return to the old versions is cut short while its images
  are being copied, because staging doesn't clear the old journal until it opens the next.

### Size and time
An image has from 1 byte to 4 GiB less one, though none over 1 GiB has been tried. A run needs about eight
times the images' total size in memory, or sixteen with `--each`. A fleet's combinations are rehearsed one at
a time, so large images need no more memory there than in one update.

These times are for examples/washer, changed as each row says. They vary by a third or more from run to run.

| Run | Time |
|-|-|
| As it is | 0.1 s |
| `--cuts 3` | 2 s |
| `--cuts 4` | about a minute |
| `--cuts 5` | 29 minutes, with no sign of progress |
| `--cuts 6` | not tried, and likely to take about 8 hours |
| Four images of 1 MiB | 0.3 s |
| Four images of 16 MiB | 3 s |
| A fleet of 1,000 combinations | 75 to 95 s, or 3 s with `--cuts 1` |
| A fleet of 15,000 combinations, with `--cuts 1` | 50 s |

## Finding your way in the code
Each module in src/ begins by saying what it's for, and gives its format if it has one.

| Job | Modules, starting with the one to read first |
|-|-|
| The command | main, command, single_run, fleet_run, output, report |
| Reading the folder | input, manifest, fleet, syntax, plain_number |
| Planning | planner, release, compatibility, boards |
| The main board's code | updater, staging, roll_call, wash, bus |
| The formats | scheme, bundle, journal, progress, bootloader, image |
| The rehearsal | rehearsal, hazards, machine, flash |
| The proofs about power cuts and damage | power_cuts, damage, model, torn_journal, recovery |

Most other claims are at the top of the function that they're about. A module's tests are in its .tests
file. They share a machine from samples.tests and a folder from sample_folder.tests, and their long reports
are in test/reports. To check a change, run `stet prove --thorough` and then `stet test --thorough --scripts`.
