import ./helpers/samples { puzzle_of, strikes_of }
import ./par { best_solution }
import ./songbook { songs }

fn hint_after(strikes: Str) -> Hint? {
  var game = Game(songs[0].puzzle)
  for lever in strikes_of(strikes) { _ = game.strike(lever) }

  hint_for(game)
}

test "a hint takes back just the strikes that put par out of reach" {
  expect hint_after("E3") == :strike(Lever { bell: :e, turn: 8 })
  expect hint_after("E8 C1") == :take_back(1)
  expect hint_after("E3 E3") == :take_back(1)
  expect hint_after("E3 E3 D1 C1") == :take_back(3)
  expect hint_after("E8 E8") is none
}

test "a puzzle with no solution has no hint" {
  expect hint_for(Game(puzzle_of("E2 D2", "DC", "E2 D1"))) is none
}

test "following the hints reaches par from any game" (song: u8, picks: List<u8>) {
  puzzle = songs[song % songs.size].puzzle
  var game = Game(puzzle)
  for pick in picks {
    :unfinished(rung) = game.verdict() else break
    levers = puzzle.levers_of(puzzle.tune[rung].bell)
    _ = game.strike(levers[pick % levers.size])
  }

  if hint_for(game) is some(:take_back(count)) {
    for _ in 0..count { game.take_back() }
  }

  while hint_for(game) is some(:strike(lever)) { expect game.strike(lever) }

  expect game.verdict() == :solved and game.strikes.size == best_solution(puzzle)?.size
}
