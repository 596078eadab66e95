stet 55 sha384:26ddffcae810c9e652173bd82c143449b901fbec22662ef3d37be99e9c436ea6b13803723d2f2c6d0cbd96cded67af8a

// All that this program may access. If its code needs more, stet check says what to add.
limits src/main.stet
  may read $1
  may edit $--out
  only src/wash may use src/wash.Drum.start
  only src/staging, src/updater may use src/bus.Boards.erase
  only src/staging, src/machine may use src/bus.Boards.program
  only src/updater, src/machine may use src/bus.Boards.select
  only src/updater may use src/bus.Boards.trial_boot
  only src/journal may use src/journal.JournalFlash.write
  only src/staging may use src/journal.start
  only src/updater may use src/journal.mark
  only src/updater may use src/updater.act
