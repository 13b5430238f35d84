// The search for par. It works back from the end of the tune, and finds the shortest way to finish
// from each place in the tune with the drum at each position.
import ./drum { Lever, bells_of, music }
import ./puzzle { Puzzle, is_solution }

// The strikes that finish the tune, or none if there's no way to.
pub type Finish = List<Lever>?

// Returns a solution that has the fewest strikes, so its size is par.
pub fn best_solution(puzzle: Puzzle) -> List<Lever>? {
  claim if result is some(best) { is_playable(puzzle, best) and is_solution(puzzle, best) }

  // Nobody can beat par, or solve a puzzle that's said to have no solution.
  claim every strikes: List<Lever> {
    if is_playable(puzzle, strikes) and is_solution(puzzle, strikes) {
      result is some(best) and best.size <= strikes.size
    }
  }

  claim terminates
  claim never panics

  shortest_finishes(puzzle)[0][0]
}

// The result has a row for each place in the tune, and a column for each position of the drum.
pub fn shortest_finishes(puzzle: Puzzle) -> List<List<Finish>> {
  claim are_shortest_from(puzzle, 0, result)

  var rows = List.filled(puzzle.tune.size + 1, List<Finish>())
  for place in reverse 0..=puzzle.tune.size {
    // Every strike rings at least one note, so a row needs only the rows after it.
    invariant are_shortest_from(puzzle, place + 1, rows)

    var row = List<Finish>()
    for position in 0..puzzle.drum.notches.size {
      invariant row.size == position
      invariant every done in 0..position { is_shortest(puzzle, place, done, row[done]) }

      row.push(shortest_finish(puzzle, place, position, rows))
    }

    rows[place] = row
  }

  rows
}

// Looks up the shortest finish for a game that began with `opening`, in `shortest_finishes`' rows.
pub fn finish_after(puzzle: Puzzle, opening: [Lever], rows: [List<Finish>]) -> Finish {
  proved require are_shortest_from(puzzle, 0, rows)
  claim if result is some(found) { can_finish(puzzle, opening, found) }
  claim every other: List<Lever> {
    if can_finish(puzzle, opening, other) { result is some(found) and found.size <= other.size }
  }

  position = puzzle.drum.position_left_by(opening)
  place = match puzzle.judge(opening) {
    :unfinished(rung) => rung
    :solved => puzzle.tune.size
    :astray(_) => return none
  }

  rows[place][position]
}

fn shortest_finish(puzzle: Puzzle, place: Size, position: Size, rows: [List<Finish>]) -> Finish {
  proved require place <= puzzle.tune.size and are_shortest_from(puzzle, place + 1, rows)
  claim is_shortest(puzzle, place, position, result)

  if place == puzzle.tune.size { return some([]) }

  var best: Finish = none
  for tried, lever in puzzle.levers {
    invariant every other: List<Lever> {
      if finishes(puzzle, place, position, other)
          and other.size > 0
          and puzzle.levers[..tried].has(other[0]) {
        best is some(found) and found.size <= other.size
      }
    }

    strikes = shortest_with(lever, puzzle, place, position, rows) else continue
    if best is some(found) and found.size <= strikes.size { continue }
    best = strikes
  }

  best
}

// The shortest finish that begins with `lever`.
fn shortest_with(
  lever: Lever,
  puzzle: Puzzle,
  place: Size,
  position: Size,
  rows: [List<Finish>],
) -> Finish {
  proved require place <= puzzle.tune.size and are_shortest_from(puzzle, place + 1, rows)
  proved require puzzle.levers.has(lever)
  claim if result is some(found) { finishes(puzzle, place, position, found) }
  claim every other: List<Lever> {
    if finishes(puzzle, place, position, other) and other.first() == lever {
      result is some(found) and found.size <= other.size
    }
  }

  phrase = bells_of(puzzle.drum.steps_of(position, lever))
  next_position = puzzle.drum.position_after(position, lever.turn)
  prove every other: List<Lever> {
    if other.first() == lever {
      music(puzzle.drum, position, other) == phrase + music(puzzle.drum, next_position, other[1..])
    }
  }

  if not puzzle.melody()[place..].starts_with(phrase) { return none }
  rest = try rows[place + phrase.size][next_position]
  [lever] + rest
}

pub spec fn is_playable(puzzle: Puzzle, strikes: [Lever]) -> Bool {
  every lever in strikes { puzzle.levers.has(lever) }
}

pub spec fn can_finish(puzzle: Puzzle, opening: [Lever], rest: [Lever]) -> Bool {
  is_playable(puzzle, rest) and is_solution(puzzle, opening + rest)
}

pub spec fn finishes(puzzle: Puzzle, place: Int, position: Int, strikes: [Lever]) -> Bool {
  0 <= place <= puzzle.tune.size
    and position >= 0
    and is_playable(puzzle, strikes)
    and music(puzzle.drum, position, strikes) == puzzle.tune.map(note => note.bell)[place..]
}

spec fn is_shortest(puzzle: Puzzle, place: Int, position: Int, finish: Finish) -> Bool {
  (if finish is some(found) { finishes(puzzle, place, position, found) } else { true })
    and every other: List<Lever> {
      if finishes(puzzle, place, position, other) {
        finish is some(found) and found.size <= other.size
      }
    }
}

pub spec fn are_shortest_from(puzzle: Puzzle, first: Int, rows: [List<Finish>]) -> Bool {
  first >= 0 and rows.size == puzzle.tune.size + 1 and every place in first..rows.size {
    rows[place].size == puzzle.drum.notches.size and every position in 0..rows[place].size {
      is_shortest(puzzle, place, position, rows[place][position])
    }
  }
}
