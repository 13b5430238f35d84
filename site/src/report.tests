import random
import ./bell { Bell }
import ./drum { Drum }
import ./helpers/samples { longest_peal, puzzle_of }
import ./links
import ./puzzle { Note }
import ./songbook { songs }
import ./wording

fn said_of(tune: Str, drum: Str, levers: Str) -> Text {
  wording.finding(report_on(puzzle_of(tune, drum, levers)), tune.size / 2)
}

test "a way is a list of levers that rings the tune in par strikes" {
  expect said_of("E2D2C4E2D2C4", "D.C.....", "C1 C2 D1 D4 E3 E8") == "Par 2, in 3 ways."
  expect said_of("E2D2C4E2D2C4", ".D.C.....", "C1 C2 D1 D4 E3 E8") == "Par 2, in 1 way."
  expect report_on(songs[11].puzzle) == :solvable(13, 1)
  expect report_on(links.song_at(longest_peal[2..])?.puzzle else panic("it wasn't read"))
    == :solvable(8, 2)
}

test "more than 999 ways aren't counted" {
  expect said_of("C2".repeat(6), ".", "C1 C2 C3") == "Par 6, in 729 ways."
  expect said_of("C2".repeat(7), ".", "C1 C2 C3") == "Par 7, in over 999 ways."
  expect said_of("C2".repeat(48), ".", "C1 C2 C3") == "Par 48, in over 999 ways."
  expect wording.finding(:solvable(9, 999), 9) == "Par 9, in 999 ways."
  expect wording.finding(:solvable(9, 1000), 9) == "Par 9, in over 999 ways."
}

test "a strike that rings a wrong note, or one too many, counts for nothing" {
  expect said_of("C2".repeat(6), "C", "C3") == "No solution: 4 of 6 notes can be rung."
  expect said_of("E2D2C4E2D2C4", "D.E.....", "E3 E8") == "No solution: 0 of 6 notes can be rung."
  expect said_of("E2D2C4E2D2C4", "D.C.....", "") == "No solution: 0 of 6 notes can be rung."
}

// Tries every run of strikes, a strike at a time, and turns the drum by hand.
fn report_by_trial(puzzle: Puzzle) -> Report {
  (melody, notches) = (puzzle.tune.map(note => note.bell), puzzle.drum.notches)
  var runs: List<(List<Bell>, Int)> = [([], 0)], most: Size = 0
  for strikes in 1..=melody.size {
    var longer = List<(List<Bell>, Int)>()
    for (heard, turned) in runs {
      for lever in puzzle.levers {
        pins = List.filled_by(lever.turn, i => notches[(turned + i) % notches.size])
        notes = heard + [lever.bell] + pins.filter_map(pin => pin)
        if not melody.starts_with(notes) { continue }
        most = max(most, notes.size)
        longer.push((notes, turned + lever.turn))
      }
    }

    ways = longer.count(((heard, _)) => heard == melody)
    if ways > 0 { return :solvable(strikes, min(ways, 1000)) }
    runs = longer
  }

  :unsolvable(most)
}

// With two bells and short turns, many tunes can be played, and in several ways.
test "the report agrees with trying every run of strikes" {
  var rng = random.new(each(0..10))
  for _ in 0..100 {
    var puzzle = Puzzle { tune: [], drum: Drum { notches: [none] }, levers: [] }
    for _ in 0..=rng.below(8) {
      puzzle.tune.push(Note { bell: [Bell.c, Bell.c, Bell.d][rng.below(3)], length: 1 })
    }

    var notches = List<Bell?>()
    for _ in 0..=rng.below(6) {
      notches.push([none, none, some(Bell.c), some(Bell.d)][rng.below(4)])
    }

    puzzle.drum = Drum { notches }
    for _ in 0..6 {
      lever = Lever { bell: [Bell.c, Bell.d][rng.below(2)], turn: 1 + rng.below(4) }
      if not puzzle.levers.has(lever) { puzzle.levers.push(lever) }
    }

    expect report_on(puzzle) == report_by_trial(puzzle)
  }
}
