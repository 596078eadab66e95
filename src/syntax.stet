// What update.txt and fleet.txt have in common: their lines, words, comments and versions.
import ./boards { Version }

pub data Invalid { message: Text }

// A line ends at LF, CR LF or a lone CR. `lines` only knows the first two.
pub fn lines_of(text: Str) -> List<Str> {
  text.trim_prefix("\u{feff}").lines().flat_map(line => line.split('\r').list())
}

pub fn words_of(line: Str) -> List<Str> { line.cut('#').0.words().list() }

pub fn parse_version(word: Str) -> Version {
  Version.parse(word) else fail Invalid { message: "{word} isn't a version such as 1.4 or 1.4.2" }
}
