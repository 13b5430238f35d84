import ./bell { Bell }
import ./drum { Drum }
import ./helpers/samples { puzzle_of, strikes_of }
import ./puzzle { Note }

test "par takes one long turn where two short ones would also do" {
  expect best_solution(puzzle_of("E2 D2 C4", "D.CG", "E1 C1 E3 E4")) == strikes_of("E3")
}

test "par passes up the lever that rings the most, if that costs strikes later" {
  puzzle = puzzle_of("E1 C1 C1 D1 E1", ".CD.ED", "E2 E1 C1 C4")
  expect puzzle.judge(strikes_of("E2 C1 E1")) == :solved
  expect best_solution(puzzle) == strikes_of("E1 C4")
}

test "there's no par if every way to play the tune rings a note too many" {
  expect best_solution(puzzle_of("E2 D2", "DC", "E2 D1")) is none
}

// Tries every run of strikes that's no longer than `limit`.
fn can_solve_within(limit: Int, puzzle: Puzzle, strikes: [Lever]) -> Bool {
  puzzle.judge(strikes) == :solved
    or (strikes.size < limit
      and puzzle.levers.any(lever => can_solve_within(limit, puzzle, strikes + [lever])))
}

test "par agrees with trying every run of strikes" (
  pins: [Bool; 5],
  levers: [Lever; 3],
  picks: [u8; 4],
) {
  // With few bells, a tune can often be played in several ways.
  drum = Drum { notches: pins.map(is_pinned => if is_pinned { some(Bell.c) } else { none }) }
  keyboard = levers.map(lever => Lever { ..lever, bell: if lever.bell == :d { :d } else { :c } })
  played = drum.perform(picks.map(pick => keyboard[pick % 3]))
  puzzle = Puzzle {
    tune: bells_of(played).map(bell => Note { bell, length: 1 }),
    drum,
    levers: keyboard,
  }

  best = best_solution(puzzle) else panic("the tune was just played")
  expect puzzle.judge(best) == :solved
  expect not can_solve_within(best.size - 1, puzzle, [])
}
