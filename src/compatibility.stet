// The table of which versions can talk to each other.
import ./boards { Board, Combination, Version }

// One side of a line in the table. With no version, it stands for every version of the board.
pub data Side { board: Board, version: Version? }

// Two versions can talk only if a line allows it.
pub type Table { lines: Set<(Side, Side)> = Set() }
  // Talking goes both ways.
  claim every pair: Pair { @allows(pair) == @allows(pair.reversed()) }

// Two boards whose versions can't talk.
pub data Conflict { first: Board, second: Board }

// A version of one board and a version of another, for claims about all of those.
pub spec data Pair { a: Board, a_version: Version, b: Board, b_version: Version }

pub spec fn Pair.reversed(self) -> Pair {
  Pair { a: @b, a_version: @b_version, b: @a, b_version: @a_version }
}

pub spec fn Side.covers(self, board: Board, version: Version) -> Bool {
  @board == board and (@version is none or @version == version)
}

pub spec fn Pair.fits(self, first: Side, second: Side) -> Bool {
  first.covers(@a, @a_version) and second.covers(@b, @b_version)
}

pub spec fn Table.allows(self, pair: Pair) -> Bool {
  @can_talk(pair.a, pair.a_version, pair.b, pair.b_version)
}

pub fn Table.new() -> Table {
  claim every pair: Pair { not result.allows(pair) }

  Table {}
}

pub fn Table.allow(edit self, first: Side, second: Side) {
  // A line allows the pairs that it names, either way round, and changes nothing else.
  claim every pair: Pair {
    @allows(pair)
      == ((old self).allows(pair) or pair.fits(first, second) or pair.fits(second, first))
  }

  @lines.add((first, second))
  @lines.add((second, first))
}

pub fn Table.can_talk(self, a: Board, a_version: Version, b: Board, b_version: Version) -> Bool {
  exact_a = Side { board: a, version: a_version }
  exact_b = Side { board: b, version: b_version }
  any_a = Side { board: a, version: none }
  any_b = Side { board: b, version: none }
  @lines.has((exact_a, exact_b))
    or @lines.has((exact_a, any_b))
    or @lines.has((any_a, exact_b))
    or @lines.has((any_a, any_b))
}

// Whether every pair of boards can talk.
pub spec fn Table.works(self, versions: Combination) -> Bool {
  every a: Board {
    every b: Board {
      if Int(a) < Int(b) { @can_talk(a, versions[Int(a)], b, versions[Int(b)]) }
    }
  }
}

pub fn Table.find_conflict(self, versions: Combination) -> Conflict? {
  claim (result is none) == @works(versions)

  for first in Board.all {
    for second in Board.all[Int(first) + 1..] {
      if not @can_talk(first, versions[Int(first)], second, versions[Int(second)]) {
        return Conflict { first, second }
      }
    }
  }

  none
}
