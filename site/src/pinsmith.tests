import ./identity
import ./links
import ./notation
import ./par { best_solution }

fn pinned(tune: [Note], level: Level, seed: Int, rounds: Size) -> Puzzle {
  var smith = Pinsmith(tune, level, seed)
  smith.tinker(rounds)
  smith.best_puzzle()
}

type Tune = List<Note> where 1 <= it.size <= notation.most_notes

test "any tune becomes a puzzle that can be solved and put in a link" (
  tune: Tune,
  level: Level,
  seed: Int,
) {
  puzzle = pinned(tune, level, seed, 40)
  expect puzzle.tune == tune
  expect best_solution(puzzle) is not none
  expect notation.parse_start(notation.write(puzzle)) == puzzle
  for note in tune {
    expect puzzle.levers_of(note.bell).size == if level == :fiendish { 3 } else { 2 }
  }
}

test "the longest tunes, on one bell or on all, still fit a link after a second attempt" {
  bells = each(1, Bell.all.size)
  tune = List.filled_by(each(46, 47, 48), i => Note { bell: Bell.all[i % bells], length: 1 })
  puzzle = pinned(tune, each(Level.all), 1, rounds_for_an_attempt + 100)
  expect links.song_at("{identity.code_of(puzzle)}/")?.puzzle.tune == tune
}

test "the drum takes over at least half of a real tune" {
  tune = notation.parse_tune("C2 C2 G2 G2 A2 A2 G4 F2 F2 E2 E2 D2 D2 C4") else panic("miswritten")
  best = best_solution(pinned(tune, each(Level.all), 1, 10_000)) else panic("unsolvable")
  expect best.size <= 7
}
