import ./drum { Lever }
import ./game { Game }
import ./par { can_finish, finish_after, shortest_finishes }
import ./puzzle { Puzzle }

pub type Hint = strike(Lever) | take_back(count: Size)

// The next move toward par, which keeps as many of the player's strikes as it can. There's none for
// a game that has been finished at par, or a puzzle that has no solution.
pub fn hint_for(game: Game) -> Hint? {
  claim if result is some(:strike(lever)) {
    any rest: List<Lever> {
      rest.first() == lever and ends_at_par(game.puzzle, game.strikes, rest)
    }
  }

  claim if result is some(:take_back(count)) {
    1 <= count <= game.strikes.size
      and can_reach_par(game.puzzle, game.strikes[..game.strikes.size - count])
      and every kept in game.strikes.size - count + 1..=game.strikes.size {
        not can_reach_par(game.puzzle, game.strikes[..kept])
      }
  }

  claim if result is none {
    ends_at_par(game.puzzle, game.strikes, [])
      or every strikes: List<Lever> { not can_finish(game.puzzle, [], strikes) }
  }

  claim terminates
  claim never panics

  finishes = shortest_finishes(game.puzzle)
  par = try finish_after(game.puzzle, [], finishes)?.size
  for kept in reverse 0..=game.strikes.size {
    rest = finish_after(game.puzzle, game.strikes[..kept], finishes) else continue
    if kept + rest.size > par { continue }
    return if kept < game.strikes.size {
      :take_back(game.strikes.size - kept)
    } else {
      :strike(try rest.first())
    }
  }

  panic("par can be reached from the start")
}

spec fn ends_at_par(puzzle: Puzzle, opening: [Lever], rest: [Lever]) -> Bool {
  can_finish(puzzle, opening, rest) and every other: List<Lever> {
    if can_finish(puzzle, [], other) { opening.size + rest.size <= other.size }
  }
}

spec fn can_reach_par(puzzle: Puzzle, opening: [Lever]) -> Bool {
  any rest: List<Lever> { ends_at_par(puzzle, opening, rest) }
}
