# Notes

## Open questions about the spec
- **Is the main board one of the four?** The spec doesn't say. Here it's a fifth board, which keeps
  the journal and the table of versions, and isn't updated itself.
- **What about a pair of versions that the table leaves out?** Here they can't talk. Boards that
  never talk to each other need a line that says any versions will do.
- **May boards pass through a bad combination while no wash is running?** Here they may not, since
  the power could fail just then, and "every interruption leaves a combination that can work".

## Rules that must always hold
1. My machine never starts a wash with an incompatible pair of boards.
2. However often the power fails, the boards wake up in a combination that can work together.
3. No old image is erased until all the boards have confirmed their new ones.
4. Once the power stays on, every board ends up on its new image, or every board on its old one.
   If a trial boot fails, it's the old one.
5. I'm told that there's no safe order exactly when there's none, and then nothing is changed.
