import ./drum { Lever }
import ./game { Game }
import ./par { shortest_finishes }

pub type Hint = strike(Lever) | take_back(count: Size)

// The next move toward par, which keeps as many of the player's strikes as it can. There's none for
// a game that has been finished at par.
pub fn hint_for(game: Game) -> Hint? {
  finishes = shortest_finishes(game.puzzle)
  par = try finishes[0][0]?.size
  for kept in reverse 0..=game.strikes.size {
    opening = game.strikes[..kept]
    place = match game.puzzle.judge(opening) {
      :unfinished(rung) => rung
      :solved => game.puzzle.tune.size
      :astray(_) => continue
    }

    position = game.puzzle.drum.position_after(0, opening.sum(lever => lever.turn))
    rest = finishes[place][position] else continue
    if kept + rest.size > par { continue }
    return if kept < game.strikes.size {
      :take_back(game.strikes.size - kept)
    } else {
      :strike(try rest.first())
    }
  }

  panic("par can be reached from the start")
}
