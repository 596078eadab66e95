// What the main board can ask of the other boards' bootloaders.
import ./boards { Board }
import ./bootloader { Slot }
import ./image { Image }

pub data Running { slot: Slot, image: Image }

// On a real board the code would just stop here. The simulation needs a way to stop it.
pub data PowerCut {}

pub port Boards {
  // Returns none if the board didn't boot.
  running(board: Board) readonly -> Running?

  // Returns none unless the slot holds a whole image.
  inspect(board: Board, slot: Slot) readonly -> Image?

  erase(board: Board, slot: Slot, sector: Size)
  program(board: Board, slot: Slot, at: Size, bytes: [u8])

  // Boots a slot just once, and returns whether the image passed its self-test. If it didn't, or
  // the power fails, the board goes back to its selected slot.
  trial_boot(board: Board, slot: Slot) -> Bool fails PowerCut

  // Makes the board boot a slot now, and from now on.
  select(board: Board, slot: Slot)
}
