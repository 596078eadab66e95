import codec

fn stays(board: Board) -> Step {
  Step { board, old_version: Version { major: 1, minor: 0 }, new: none }
}

fn sample() -> Scheme {
  radio = Step {
    board: :radio,
    old_version: Version { major: 3, minor: 1, patch: 0x102 },
    new: Image.describe(Version { major: 4, minor: 0 }, "123456789"),
  }

  Scheme { steps: [radio, stays(:motor), stays(:heater), stays(:display)] }
}

test "the format, worked by hand" {
  no_image = "00".repeat(14)
  bytes = sample().encode()
  expect bytes.size == 92
  expect codec.hex(bytes[..88])
    == "46424a31"
      + "03"
      + "030001000201"
      + "040000000000"
      + "09000000"
      + "2639f4cb"
      + "00010000000000{no_image}02010000000000{no_image}01010000000000{no_image}"
  expect bytes.le32(88) == crc.crc32(0, bytes[..88])
}

test "decoding undoes encoding" (contents: [(Version, Image?); 4], first: Board, second: Board) {
  var steps = sample().steps
  steps.swap(Int(first), Int(second))
  for at, (old_version, new) in contents { steps[at] = Step { ..steps[at], old_version, new } }
  expect decode(Scheme { steps }.encode()) == Scheme { steps }
}

test "a scheme with any bit flipped, or cut short, is refused" {
  for bit in 0..encoded_size * 8 {
    var bytes = sample().encode()
    expect decode(bytes[..bit / 8]) is none
    bytes[bit / 8] ^= u8(1) << (bit % 8)
    expect decode(bytes) is none
  }
}

test "a repeated or unknown board is refused, even with a good checksum" {
  var bytes = sample().encode()
  bytes[4] = each(0, 4, 255)
  bytes.store_le32(checksum_at, crc.crc32(0, bytes[..checksum_at]))
  expect decode(bytes) is none
}
