// Two puzzles are the same if they have the same tune, drum and levers, in whatever order the
// levers come. A puzzle's code is its one written form, so they're the same just when their codes
// are. Bests and Your puzzles are saved under codes, and a link begins with one.
import ./notation
import ./puzzle { Puzzle }

pub fn code_of(puzzle: Puzzle) -> Text {
  levers = puzzle.levers.sorted_by(lever => (lever.bell.semitones, lever.turn))
  notation.write(Puzzle { ..puzzle, levers })
}

pub fn is_same_puzzle(one: Puzzle, other: Puzzle) -> Bool { code_of(one) == code_of(other) }

// This also reads the keys that an older page saved, whose levers may be in any order.
pub fn puzzle_coded(code: Str) -> Puzzle? { notation.parse_start(code) }
