// How a firmware image is described in flash. All numbers are little-endian.
//
//   version   6 bytes   major, minor and patch
//   size      4 bytes
//   checksum  4 bytes   the CRC-32 of the image
must not panic

import crc
import ./boards { Version }

pub const max_size = 0xffff_ffff

pub type ImageSize = Int where 1 <= it <= max_size
pub data Image { version: Version, size: ImageSize, checksum: u32 }

pub const version_size = 6
pub const encoded_size = 14

// Returns none if the contents are empty, or too large for the size field.
pub fn Image.describe(version: Version, contents: [u8]) -> Image? {
  Image { version, size: try ImageSize.of(contents.size), checksum: crc.crc32(0, contents) }
}

pub fn Image.matches(self, contents: [u8]) -> Bool {
  contents.size == @size and crc.crc32(0, contents) == @checksum
}

pub fn store_version(edit out: [u8], version: Version) {
  require out.size == version_size
  claim load_version(out) == version

  out.store_le16(0, version.major)
  out.store_le16(2, version.minor)
  out.store_le16(4, version.patch)
}

pub fn load_version(bytes: [u8]) -> Version {
  require bytes.size == version_size

  Version { major: bytes.load_le16(0), minor: bytes.load_le16(2), patch: bytes.load_le16(4) }
}

pub fn store(edit out: [u8], image: Image) {
  require out.size == encoded_size
  claim load(out) == image

  store_version(edit out[..version_size], image.version)
  out.store_le32(6, u32(image.size))
  out.store_le32(10, image.checksum)
}

// A size of 0 stands for no image.
pub fn load(bytes: [u8]) -> Image? {
  require bytes.size == encoded_size

  Image {
    version: load_version(bytes[..version_size]),
    size: try ImageSize.of(bytes.load_le32(6)),
    checksum: bytes.load_le32(10),
  }
}
