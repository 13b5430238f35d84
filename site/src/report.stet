// What the workshop says of a puzzle that's being drafted. Like the search for par, this works back
// from the end of the tune, through each place in it with the drum at each position.
import ./drum { Lever, bells_of, music }
import ./par {
  Finish, are_shortest_from, best_solution, can_finish, finishes, is_playable, shortest_finishes,
}
import ./puzzle { Puzzle, is_right_so_far }

// Counting stops here, since a long tune can have more ways than a number will hold.
pub const many_ways = 1000

pub type Ways = Int where 0 <= it <= many_ways

// `ways` counts the lists of levers that ring the tune in par strikes. `rung` is the most notes
// that whole strikes can ring, with none wrong or left over.
pub type Report = solvable(par: Size, ways: Ways) | unsolvable(rung: Size)

pub fn report_on(puzzle: Puzzle) -> Report {
  // A player gets the same par, and can be given no puzzle that the report doesn't call solvable.
  claim match result {
    :solvable(par, _) => best_solution(puzzle)?.size == par
    :unsolvable(_) => best_solution(puzzle) is none
  }

  claim if result is :solvable(par, ways) { ways == min(1000, ways_to_finish(puzzle, 0, 0, par)) }
  claim if result is :unsolvable(rung) {
    // So there's always a next note to mark.
    rung < puzzle.tune.size
      and any strikes: List<Lever> {
        is_playable(puzzle, strikes)
          and is_right_so_far(puzzle, strikes)
          and music(puzzle.drum, 0, strikes).size == rung
      }
      and every strikes: List<Lever> {
        if is_playable(puzzle, strikes) and is_right_so_far(puzzle, strikes) {
          music(puzzle.drum, 0, strikes).size <= rung
        }
      }
  }

  shortest = shortest_finishes(puzzle)
  match shortest[0][0] {
    some(best) => :solvable(best.size, ways_at_par(puzzle, shortest))
    none => :unsolvable(longest_run(puzzle).notes)
  }
}

// The place in the tune and the drum's position after a strike, or none if it rings a wrong note.
fn landing(puzzle: Puzzle, place: Size, position: Size, lever: Lever) -> (Size, Size)? {
  proved require place <= puzzle.tune.size
  claim (result is not none) == fits(puzzle, place, position, [lever])
  claim if result is some((next_place, next_position)) {
    next_place == place + music(puzzle.drum, position, [lever]).size
      and place < next_place <= puzzle.tune.size
      and next_position == (position + lever.turn) % puzzle.drum.notches.size
  }

  if puzzle.tune.get(place)?.bell != lever.bell { return none }
  phrase = bells_of(puzzle.drum.steps_of(position, lever))
  if not puzzle.melody()[place..].starts_with(phrase) { return none }
  (place + phrase.size, puzzle.drum.position_after(position, lever.turn))
}

fn ways_at_par(puzzle: Puzzle, shortest: [List<Finish>]) -> Ways {
  proved require are_shortest_from(puzzle, 0, shortest)
  claim is_count(puzzle, 0, 0, shortest[0][0], result)

  var rows = List.filled(puzzle.tune.size + 1, List<Ways>())
  for place in reverse 0..=puzzle.tune.size {
    // Every strike rings at least one note, so a row needs only the rows after it.
    invariant are_counts_from(puzzle, place + 1, shortest, rows)

    var row = List<Ways>()
    for position in 0..puzzle.drum.notches.size {
      invariant row.size == position
      invariant every done in 0..position {
        is_count(puzzle, place, done, shortest[place][done], row[done])
      }

      row.push(ways_from(puzzle, place, position, shortest, rows))
    }

    rows[place] = row
  }

  rows[0][0]
}

// How many finishes from here are as short as the shortest.
fn ways_from(
  puzzle: Puzzle,
  place: Size,
  position: Size,
  shortest: [List<Finish>],
  rows: [List<Ways>],
) -> Ways {
  proved require place <= puzzle.tune.size and position < puzzle.drum.notches.size
  proved require are_shortest_from(puzzle, 0, shortest)
  proved require are_counts_from(puzzle, place + 1, shortest, rows)
  claim is_count(puzzle, place, position, shortest[place][position], result)

  best = shortest[place][position] else return 0
  if best.is_empty() { return 1 }

  var ways: Ways = 0
  for tried, lever in puzzle.levers {
    invariant ways == min(
      1000,
      puzzle.levers[..tried].sum(first => ways_with(first, puzzle, place, position, best.size)),
    )

    (next_place, next_position) = landing(puzzle, place, position, lever) else continue
    proof ways_are_finishes(puzzle, next_place, next_position, best.size - 1)
    proof finishes_join(lever, puzzle, place, position)
    if shortest[next_place][next_position]?.size == best.size - 1 {
      ways = min(many_ways, ways + rows[next_place][next_position])
    }
  }

  ways
}

// Strikes that ring `notes` notes of the tune, and no others.
data Run { strikes: List<Lever> = [], notes: Size = 0 }

fn longest_run(puzzle: Puzzle) -> Run {
  claim is_longest(puzzle, 0, 0, result)

  var rows = List.filled(puzzle.tune.size + 1, List<Run>())
  for place in reverse 0..=puzzle.tune.size {
    // Here too, the rows after this one are already right.
    invariant are_longest_from(puzzle, place + 1, rows)

    var row = List<Run>()
    for position in 0..puzzle.drum.notches.size {
      invariant row.size == position
      invariant every done in 0..position { is_longest(puzzle, place, done, row[done]) }

      row.push(longest_from(puzzle, place, position, rows))
    }

    rows[place] = row
  }

  rows[0][0]
}

fn longest_from(puzzle: Puzzle, place: Size, position: Size, rows: [List<Run>]) -> Run {
  proved require place <= puzzle.tune.size and are_longest_from(puzzle, place + 1, rows)
  claim is_longest(puzzle, place, position, result)

  var best = Run {}
  for tried, lever in puzzle.levers {
    invariant is_run(puzzle, place, position, best)
    invariant every other: List<Lever> {
      if can_ring(puzzle, place, position, other)
          and other.size > 0
          and puzzle.levers[..tried].has(other[0]) {
        music(puzzle.drum, position, other).size <= best.notes
      }
    }

    run = longest_with(lever, puzzle, place, position, rows) else continue
    if run.notes > best.notes { best = run }
  }

  best
}

// The longest run that begins with `lever`.
fn longest_with(
  lever: Lever,
  puzzle: Puzzle,
  place: Size,
  position: Size,
  rows: [List<Run>],
) -> Run? {
  proved require place <= puzzle.tune.size and are_longest_from(puzzle, place + 1, rows)
  proved require puzzle.levers.has(lever)
  claim if result is some(run) { is_run(puzzle, place, position, run) }
  claim every other: List<Lever> {
    if can_ring(puzzle, place, position, other) and other.first() == lever {
      result is some(run) and music(puzzle.drum, position, other).size <= run.notes
    }
  }

  prove every other: List<Lever> {
    if other.first() == lever {
      music(puzzle.drum, position, other)
        == music(puzzle.drum, position, [lever])
          + music(puzzle.drum, (position + lever.turn) % puzzle.drum.notches.size, other[1..])
    }
  }

  (next_place, next_position) = try landing(puzzle, place, position, lever)
  rest = rows[next_place][next_position]
  Run { strikes: [lever] + rest.strikes, notes: next_place - place + rest.notes }
}

// Whether `strikes` ring just the notes that come next in the tune.
spec fn fits(puzzle: Puzzle, place: Int, position: Int, strikes: [Lever]) -> Bool {
  0 <= place <= puzzle.tune.size
    and position >= 0
    and music(puzzle.drum, position, strikes)
      .is_prefix_of(puzzle.tune.map(note => note.bell)[place..])
}

// How many lists of just `count` levers ring the rest of the tune.
spec fn ways_to_finish(puzzle: Puzzle, place: Int, position: Int, count: Int) -> Int {
  claim result >= 0
  decreases (max(count, 0), 1)

  if count <= 0 {
    return if place == puzzle.tune.size { 1 } else { 0 }
  }

  puzzle.levers.sum(first => ways_with(first, puzzle, place, position, count))
}

spec fn ways_with(first: Lever, puzzle: Puzzle, place: Int, position: Int, count: Int) -> Int {
  claim result >= 0
  decreases (max(count, 0), 0)

  if count <= 0 or not fits(puzzle, place, position, [first]) { return 0 }
  ways_to_finish(
    puzzle,
    place + music(puzzle.drum, position, [first]).size,
    (position + first.turn) % puzzle.drum.notches.size,
    count - 1,
  )
}

spec fn is_count(puzzle: Puzzle, place: Int, position: Int, finish: Finish, ways: Int) -> Bool {
  if finish is some(best) {
    ways == min(1000, ways_to_finish(puzzle, place, position, best.size))
  } else {
    true
  }
}

spec fn are_counts_from(
  puzzle: Puzzle,
  first: Int,
  shortest: [List<Finish>],
  rows: [List<Ways>],
) -> Bool {
  first >= 0 and rows.size == shortest.size and every place in first..rows.size {
    rows[place].size == shortest[place].size and every position in 0..rows[place].size {
      is_count(puzzle, place, position, shortest[place][position], rows[place][position])
    }
  }
}

spec fn can_ring(puzzle: Puzzle, place: Int, position: Int, strikes: [Lever]) -> Bool {
  is_playable(puzzle, strikes) and fits(puzzle, place, position, strikes)
}

spec fn is_run(puzzle: Puzzle, place: Int, position: Int, run: Run) -> Bool {
  can_ring(puzzle, place, position, run.strikes)
    and music(puzzle.drum, position, run.strikes).size == run.notes
}

spec fn is_longest(puzzle: Puzzle, place: Int, position: Int, run: Run) -> Bool {
  is_run(puzzle, place, position, run) and every other: List<Lever> {
    if can_ring(puzzle, place, position, other) {
      music(puzzle.drum, position, other).size <= run.notes
    }
  }
}

spec fn are_longest_from(puzzle: Puzzle, first: Int, rows: [List<Run>]) -> Bool {
  first >= 0 and rows.size == puzzle.tune.size + 1 and every place in first..rows.size {
    rows[place].size == puzzle.drum.notches.size and every position in 0..rows[place].size {
      is_longest(puzzle, place, position, rows[place][position])
    }
  }
}

// A strike that fits, and then a finish from where it lands, make a finish.
proof fn finishes_join(first: Lever, puzzle: Puzzle, place: Int, position: Int) {
  require puzzle.levers.has(first) and fits(puzzle, place, position, [first])
  claim every rest: List<Lever> {
    if finishes(
      puzzle,
      place + music(puzzle.drum, position, [first]).size,
      (position + first.turn) % puzzle.drum.notches.size,
      rest,
    ) {
      finishes(puzzle, place, position, [first] + rest)
    }
  }
}

// Nothing is counted unless there's a finish of that size.
proof fn ways_are_finishes(puzzle: Puzzle, place: Int, position: Int, count: Int) {
  require 0 <= place <= puzzle.tune.size, position >= 0, count >= 0
  claim if ways_to_finish(puzzle, place, position, count) > 0 {
    count <= puzzle.tune.size - place and any strikes: List<Lever> {
      finishes(puzzle, place, position, strikes) and strikes.size == count
    }
  }

  if count == 0 {
    prove if place == puzzle.tune.size { finishes(puzzle, place, position, []) }
  } else if puzzle.levers.first_where(first => ways_with(first, puzzle, place, position, count) > 0)
      is some(first) {
    ways_are_finishes(
      puzzle,
      place + music(puzzle.drum, position, [first]).size,
      (position + first.turn) % puzzle.drum.notches.size,
      count - 1,
    )
    finishes_join(first, puzzle, place, position)
  }
}
