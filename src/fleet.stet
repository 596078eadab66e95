// Reads fleet.txt, which says how many machines run each combination of versions.
//
//   1200 1.4 5.0 1.0 3.1   # a count, and then the motor, display, heater and radio versions
import ./boards { Combination, Version }
import ./plain_number
import ./syntax { Invalid, lines_of, parse_version, words_of }

const max_count = 999_999_999

// How many machines run each combination.
pub type Fleet = Map<Combination, Int>

// Whether these are the words of a line about this combination.
spec fn lists(words: [Str], running: Combination) -> Bool {
  words is [_, motor, display, heater, radio]
    and Version.parse(motor) == running[0]
    and Version.parse(display) == running[1]
    and Version.parse(heater) == running[2]
    and Version.parse(radio) == running[3]
}

pub fn parse(bytes: [u8]) -> Fleet fails Invalid {
  // Every line is blank or a comment, or else its combination is in the fleet. No other is.
  claim if succeeds {
    bytes.utf8() is some(text) and every line in lines_of(text) {
      words_of(line).is_empty() or any running, _ in result { lists(words_of(line), running) }
    }
  }

  claim if succeeds {
    bytes.utf8() is some(text) and every running, _ in result {
      any line in lines_of(text) { lists(words_of(line), running) }
    }
  }

  text = bytes.utf8() else {
    bad_at = bytes.find_invalid_utf8() else panic("some byte isn't valid")
    line_number = lines_of(bytes[..bad_at + 1].utf8_lossy()).size
    fail Invalid { message: "line {line_number}: it isn't UTF-8" }
  }

  var fleet: Fleet = Map()
  for index, line in lines_of(text) {
    words = words_of(line)
    if words.is_empty() { continue }
    (count, running) = parse_line(words) catch e {
      fail Invalid { message: "line {index + 1}: {e.message}" }
    }

    fleet.get_or_insert(running, 0) += count
  }

  if fleet.is_empty() { fail Invalid { message: "no machines are listed" } }
  fleet
}

fn parse_line(words: [Str]) -> (Int, Combination) {
  claim if succeeds { lists(words, result.1) }

  [count, motor, display, heater, radio] = words
    else fail Invalid { message: "expected COUNT MOTOR DISPLAY HEATER RADIO" }
  (
    parse_count(count),
    [parse_version(motor), parse_version(display), parse_version(heater), parse_version(radio)],
  )
}

fn parse_count(word: Str) -> Int {
  if plain_number.parse(word) is some(count) and 1 <= count <= max_count { return count }
  fail Invalid { message: "{word} isn't a plain count from 1 to {max_count}" }
}
