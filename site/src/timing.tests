import ./helpers/samples { puzzle_of, strikes_of }

fn pauses(strikes: Str, tempo: Tempo) -> List<Int> {
  var game = Game(puzzle_of("E1 D3 C4", "D..C..GG", "E3 E6 E8")), found = List<Int>()
  for lever in strikes_of(strikes) { _ = game.strike(lever) }

  while game.play_step() is not none { found.push(pause_after_step(game, tempo).ms()) }

  found
}

test "bare notches share the length of the note before them" {
  expect pauses("E6", :stately) == [220, 220, 220, 220, 70, 70, 70]
}

test "bare notches are hurried when no note follows" {
  expect pauses("E3", :brisk) == [130, 70, 70, 70]
}

test "notes past the end of the tune still take their turn" {
  expect pauses("E8", :brisk) == [130, 130, 130, 130, 173, 173, 173, 260, 70]
}
