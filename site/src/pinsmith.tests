import ./notation
import ./par { best_solution }

fn pinned(tune: [Note], level: Level, seed: Int, rounds: Size) -> Puzzle {
  var smith = Pinsmith(tune, level, seed)
  smith.tinker(rounds)
  smith.best_puzzle()
}

type Tune = List<Note> where 1 <= it.size <= notation.most_notes

test "any tune becomes a puzzle that can be solved and put in a link" (
  tune: Tune,
  level: Level,
  seed: Int,
) {
  puzzle = pinned(tune, level, seed, 40)
  expect puzzle.tune == tune
  expect best_solution(puzzle) is not none
  expect notation.parse(notation.write(puzzle)) == puzzle
}

test "the drum takes over at least half of a real tune" {
  tune = notation.parse_tune("C2 C2 G2 G2 A2 A2 G4 F2 F2 E2 E2 D2 D2 C4") else panic("miswritten")
  best = best_solution(pinned(tune, each(Level.all), 1, 10_000)) else panic("unsolvable")
  expect best.size <= 7
}
