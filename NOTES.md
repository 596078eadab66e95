# Notes

## Rules that must always hold
1. My machine never starts a wash with an incompatible pair of boards.
2. However often the power fails, the boards wake up in a combination that can work together.
3. No old image is erased until all the boards have confirmed their new ones, or while any board is silent
   or on an unplanned version. Stray marks alone confirm nothing. But if the journal says that the update
   went through, and every updated board runs its new image from its new slot, they count as confirmed.
4. Once the power stays on, every board ends up on its new image, or every board on its old one.
   If a new image keeps failing its trial boot, it's the old one.
5. I'm told that there's no safe order exactly when there's none, and then nothing is changed.
6. No step of an update or a retreat takes a working machine off the safe order. A wrong mark or a
   damaged spare slot may stop the update, but never breaks the machine.
7. My machine never accepts an update that its own table would stop it washing on.
8. An image that doesn't fit its stated slot is never called safe.
9. A bundle is saved only if every listed machine is up to date, or has a safe, rehearsed scheme in it.
10. A machine only ever takes the scheme that was made for its own four versions.
11. The order that I'm shown is the one that's rehearsed and saved.
12. The kind of line ending never changes an answer.

## Other rules
- A bootloader doesn't fall back to its other slot, even if that holds a whole image.
- A failed trial whose mark was lost to a power cut counts as a trial that was cut short.
- A retreat leaves the new images in the spare slots, unselected.
- Erasing an old image erases the sector with its header. The next update erases what else it needs.
- A journal is damaged if its marks are impossible, or if its scheme is neither readable nor blank
  and its marks show an update under way. A wholly blank scheme is no journal, whatever the marks.
- A retreat that has begun doesn't need the confirmed boards to answer, since it may revive one.
  After two trials that were cut short, it begins even if a confirmed board contradicts the journal.
- A silent board that has no new image doesn't stop the others switching. The update then stays open,
  with the old images kept, until it answers.
- The boards are asked before each step, and again after a trial. If their answers stop the update
  there, that counts as a trial that was cut short.
- A retreat that has stopped is tried again at the next power-up. Until then, a dead board that comes
  earlier in the order stays dead.
- A spare slot that no longer holds the scheme's image isn't booted, and counts as a failed trial.
- `--out` may not name one of the inputs. fleet.txt is one only with `--fleet`.
- A shared image file is looked for after each image is checked, and before `--out` and fleet.txt are.
- A fleet run checks every image that update.txt names, even one that no listed machine needs.
- A line of fleet.txt that isn't UTF-8 is bad input, even if it's a comment.
- If some combination has no safe order, the others are still rehearsed, with a bundle of their schemes.
- A bundle is damaged if any scheme in it is, even another machine's. The main board doesn't mind what
  order the schemes are in, or that two start on some other machine's versions.
- An up-to-date machine refuses a bundle, since no scheme in it matches.
- The simulated flash has 4 KiB sectors and 256-byte pages, and each slot is made to fit its image.
  A torn bit reads the same every time. All five boards lose power together.
- The simulated machine has retreated from the same update before, so its flash isn't blank. Its old
  images are stand-ins, and a trial passes unless the rehearsal makes it fail.
