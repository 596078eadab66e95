// The boot journal scheme: all that the main board has to know to carry out or undo an update.
//
//   4 bytes        "FBJ1"
//   4 x 21 bytes   the steps, in switching order:
//                    1 byte     the board: 0 motor, 1 display, 2 heater, 3 radio
//                    6 bytes    the version that it runs before the update
//                    14 bytes   its new image (see image.stet), or zeros if it has none
//   4 bytes        the CRC-32 of the bytes above, little-endian
must not panic

import crc
import ./boards { Board, Combination, Version, board_count }
import ./image { Image }

pub data Step { board: Board, old_version: Version, new: Image? }

pub data Scheme { steps: [Step; board_count] } where gives_each_board_a_step(steps)

const magic = "FBJ1"
const step_size = 1 + image.version_size + image.encoded_size
const checksum_at = 4 + board_count * step_size
pub const encoded_size = checksum_at + 4

// What the board runs once the update is complete.
pub fn Step.final_version(self) -> Version { @new?.version else @old_version }

pub fn Scheme.starts_on(self, versions: Combination) -> Bool {
  @steps.all(step => step.old_version == versions[Int(step.board)])
}

pub fn gives_each_board_a_step(steps: [Step; board_count]) -> Bool {
  Board.all.all(board => steps.any(step => step.board == board))
}

pub fn Scheme.encode(self) -> [u8; encoded_size] {
  claim decode(result) == self

  var out = [u8(0); encoded_size]
  out[..4].copy_from(magic)
  for index, step in @steps {
    at = 4 + index * step_size
    out[at..at + step_size].copy_from(step.encode())
  }

  out.store_le32(checksum_at, crc.crc32(0, out[..checksum_at]))
  out
}

fn Step.encode(self) -> [u8; step_size] {
  claim Step.decode(result) == self

  var out = [u8(0); step_size]
  out[0] = u8(Int(@board))
  image.store_version(edit out[1..7], @old_version)
  if @new is some(new) { image.store(edit out[7..], new) }
  out
}

// Returns none for anything but a whole scheme, such as blank or half-written flash.
pub fn decode(bytes: [u8]) -> Scheme? {
  claim never allocates

  if bytes.size != encoded_size or not bytes.starts_with(magic) { return none }
  if bytes.load_le32(checksum_at) != crc.crc32(0, bytes[..checksum_at]) { return none }
  steps = [
    try decode_step(bytes, 0),
    try decode_step(bytes, 1),
    try decode_step(bytes, 2),
    try decode_step(bytes, 3),
  ]

  if not gives_each_board_a_step(steps) { return none }
  Scheme { steps }
}

fn decode_step(bytes: [u8], index: Int) -> Step? {
  require bytes.size == encoded_size, 0 <= index < board_count

  at = 4 + index * step_size
  Step.decode(bytes[at..at + step_size])
}

fn Step.decode(bytes: [u8]) -> Step? {
  require bytes.size == step_size

  Step {
    board: try Board.all.get(bytes[0]),
    old_version: image.load_version(bytes[1..7]),
    new: image.load(bytes[7..]),
  }
}
