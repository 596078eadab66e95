// The four boards, and the versions of firmware that they run.
import ./plain_number

pub table Board {
  motor
  display
  heater
  radio
}

pub const board_count = 4

pub data Version { major: u16, minor: u16, patch: u16 = 0 }

Version is Ordered

// A version for each board, in the order of `Board.all`.
pub type Combination = [Version; board_count]

// Reads MAJOR.MINOR or MAJOR.MINOR.PATCH.
pub fn Version.parse(text: Str) -> Version? {
  match text.split('.').list() {
    [major, minor] => Version { major: try parse_part(major), minor: try parse_part(minor) }
    [major, minor, patch] => Version {
      major: try parse_part(major),
      minor: try parse_part(minor),
      patch: try parse_part(patch),
    }
    else => none
  }
}

fn parse_part(digits: Str) -> u16? { u16.of(try plain_number.parse(digits)) }

pub Version is Shown {
  fn text(self) -> Text {
    if @patch == 0 { "{@major}.{@minor}" } else { "{@major}.{@minor}.{@patch}" }
  }
}

test "a version reads back as it's shown" (version: Version) {
  expect Version.parse("{version}") == version
}

test "what isn't a version is refused" {
  expect Version.parse(each("", "1", "1.", "1.04", "1.2.3.4", "1.65536", "+1.2", "v1.2")) is none
}
