// How every number in update.txt and fleet.txt is written: in plain digits, with no leading zero.
// That way 1.04 and 1.4 aren't silently taken for the same version.

pub fn parse(digits: Str) -> Int? {
  if digits.size > 1 and digits.starts_with("0") { return none }
  digits.parse_digits(10)
}

test "a number reads back as it's shown" (number: Size) { expect parse("{number}") == number }

test "any other way to write one is refused" {
  expect parse(each("", "00", "07", "+7", "-7", " 7", "7.0", "1,200", "1_200", "0x10")) is none
}
