import codec
import ./samples

fn sample() -> List<u8> { encode([samples.scheme_from(1), samples.scheme_from(2)]) }

fn with_good_checksum(body: [u8]) -> List<u8> { concat([body, crc.crc32(0, body).le_bytes()]) }

test "the format, worked by hand" {
  expect codec.hex(encode([])) == "46424231" + "00000000" + "024a9587"

  (first, second) = (samples.scheme_from(1).encode(), samples.scheme_from(2).encode())
  expect sample() == with_good_checksum(concat(["FBB1", [2, 0, 0, 0], first, second]))
}

test "decoding undoes encoding" (majors: [u8]) {
  schemes = majors.map(major => samples.scheme_from(major))
  expect decode(encode(schemes)) == schemes
}

test "a bundle with any bit flipped, cut short or run on is refused" {
  whole = sample()
  expect decode(whole + [0]) is none
  for bit in 0..whole.size * 8 {
    var bytes = copy whole
    expect decode(bytes[..bit / 8]) is none
    bytes[bit / 8] ^= u8(1) << (bit % 8)
    expect decode(bytes) is none
  }
}

test "a wrong name, a wrong count or a damaged scheme is refused, even with a good checksum" {
  whole = sample()
  for at in 0..whole.size - checksum_size {
    for flipped in [u8(1), 2, 255] {
      var body = copy whole[..whole.size - checksum_size]
      body[at] ^= flipped
      expect decode(with_good_checksum(body)) is none
    }
  }
}
