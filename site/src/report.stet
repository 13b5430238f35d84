// What the workshop says of a puzzle that's being drafted. Like the search for par, this works back
// from the end of the tune, through each place in it with the drum at each position.
import ./drum { Lever, bells_of }
import ./par { shortest_finishes }
import ./puzzle { Puzzle }

// Counting stops here, since a long tune can have more ways than a number will hold.
pub const many_ways = 1000

// `ways` counts the lists of levers that ring the tune in par strikes. `rung` is the most notes
// that whole strikes can ring, with none wrong or left over.
pub type Report = solvable(par: Size, ways: Int) | unsolvable(rung: Size)

pub fn report_on(puzzle: Puzzle) -> Report {
  finishes = shortest_finishes(puzzle)
  match finishes[0][0] {
    some(best) => :solvable(best.size, ways_at_par(puzzle, finishes))
    none => :unsolvable(furthest_place(puzzle))
  }
}

// The place in the tune and the drum's position after a strike, or none if it rings a wrong note.
fn landing(puzzle: Puzzle, place: Size, position: Size, lever: Lever) -> (Size, Size)? {
  if puzzle.tune.get(place)?.bell != lever.bell { return none }
  phrase = bells_of(puzzle.drum.steps_of(position, lever))
  if not puzzle.melody()[place..].starts_with(phrase) { return none }
  (place + phrase.size, puzzle.drum.position_after(position, lever.turn))
}

fn ways_at_par(puzzle: Puzzle, finishes: [List<List<Lever>?>]) -> Int {
  var rows = List.filled(puzzle.tune.size + 1, List.filled(puzzle.drum.notches.size, 1))
  for place in reverse 0..puzzle.tune.size {
    for position in 0..puzzle.drum.notches.size {
      var ways = 0
      for lever in puzzle.levers {
        (next_place, next_position) = landing(puzzle, place, position, lever) else continue
        rest = finishes[next_place][next_position] else continue
        if finishes[place][position]?.size == rest.size + 1 {
          ways = min(many_ways, ways + rows[next_place][next_position])
        }
      }

      rows[place][position] = ways
    }
  }

  rows[0][0]
}

fn furthest_place(puzzle: Puzzle) -> Size {
  var rows =
    List.filled_by(puzzle.tune.size + 1, place => List.filled(puzzle.drum.notches.size, place))
  for place in reverse 0..puzzle.tune.size {
    for position in 0..puzzle.drum.notches.size {
      for lever in puzzle.levers {
        (next_place, next_position) = landing(puzzle, place, position, lever) else continue
        rows[place][position] = max(rows[place][position], rows[next_place][next_position])
      }
    }
  }

  rows[0][0]
}
