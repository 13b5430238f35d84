import ./helpers/samples { puzzle_of, strikes_of }

fn game_after(strikes: Str) -> Game {
  var game = Game(puzzle_of("E2 D2 C4", "D.CG", "E1 E3 E4 C1"))
  for lever in strikes_of(strikes) { _ = game.strike(lever) }

  game
}

test "the levers lock after a wrong note and after the last one" {
  expect game_after("C1 E3").strikes == strikes_of("C1")
  expect game_after("E3 C1").strikes == strikes_of("E3")
}

test "a lever from another keyboard does nothing" { expect game_after("E2").strikes == [] }

test "a preview starts where the drum was left, and goes round with it" {
  expect game_after("E1").phrase_of(Lever { bell: :e, turn: 4 }) == [:e, :c, :g, :d]
}

type Move = strike(u8) | take_back | play_step | catch_up

test "the steps that were handed out and not taken back are those that have been played" (
  moves: List<Move>,
) {
  var game = game_after(""), handed_out = List<Step>()
  for move in moves {
    match move {
      :strike(pick) => _ = game.strike(copy game.puzzle.levers[pick % 4])
      :take_back => game.take_back()
      :play_step => if game.play_step() is some(step) { handed_out.push(step) }
      :catch_up => handed_out += game.catch_up()
    }

    handed_out.truncate(game.strikes.sum(lever => 1 + lever.turn))
    expect game.played_steps() == handed_out
  }
}
