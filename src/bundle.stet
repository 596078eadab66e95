// One file with the schemes for a whole fleet. Both numbers are little-endian.
//
//   4 bytes        "FBB1"
//   4 bytes        the number of schemes, which may be 0
//   n x 92 bytes   the schemes (see scheme.stet)
//   4 bytes        the CRC-32 of the bytes above
import crc
import ./scheme { Scheme }

const magic = "FBB1"
const count_at = 4
const schemes_at = 8
const checksum_size = 4

// The bytes are a whole bundle of just these schemes, in this order.
pub spec fn holds(bytes: [u8], schemes: [Scheme]) -> Bool {
  bytes.size == 12 + 92 * schemes.size
    and bytes.starts_with("FBB1")
    and bytes.le32(4) is some(count)
    and count == schemes.size
    and bytes.le32(bytes.size - 4) == crc.crc32(0, bytes[..bytes.size - 4])
    and every index, held in schemes { scheme.decode(bytes[8 + 92 * index..][..92]) == held }
}

pub fn encode(schemes: [Scheme]) -> List<u8> {
  claim holds(result, schemes)

  var out = concat([magic, u32(schemes.size).le_bytes()])
  spec head = out
  for done, planned in schemes {
    invariant out.size == 8 + 92 * done and out[..8] == head
    invariant every index in 0..done { out[8 + 92 * index..][..92] == schemes[index].encode() }

    out.extend(planned.encode())
  }

  out.put_le32(crc.crc32(0, out))
  out
}

// Returns none for anything but a whole bundle of whole schemes.
pub fn decode(bytes: [u8]) -> List<Scheme>? {
  claim if result is some(schemes) { holds(bytes, schemes) }
  claim every schemes: [Scheme] {
    if holds(bytes, schemes) { result == schemes }
  }

  claim never panics

  count = Int(try bytes.le32(count_at))
  checksum_at = schemes_at + count * scheme.encoded_size
  if bytes.size != checksum_at + checksum_size or not bytes.starts_with(magic) { return none }
  if bytes.load_le32(checksum_at) != crc.crc32(0, bytes[..checksum_at]) { return none }

  var schemes = List<Scheme>()
  for index in 0..count {
    at = schemes_at + index * scheme.encoded_size
    schemes.push(try scheme.decode(bytes[at..at + scheme.encoded_size]))
  }

  schemes
}
