// The player's best result for each puzzle, which the browser keeps.
import json { Json }
import storage
import ./game { Game }
import ./links { code_of }
import ./puzzle { Puzzle, is_solution }

// The key is the whole puzzle, so a result never passes to a song that's been moved or pinned anew.
data Progress { fewest_strikes: Map<Text, Int> = Map() }
Progress is Json

live saved = storage.slot("carillon-progress", Progress {})

pub fn best(puzzle: Puzzle) -> Int? { @saved.value.fewest_strikes.get(code_of(puzzle)) }

pub fn record(game: Game) {
  // Every caller has to prove this, so a result is kept only for the whole tune.
  proved require is_solution(game.puzzle, game.strikes)

  (code, strikes) = (code_of(game.puzzle), game.strikes.size)
  @saved.change(
    it => it.fewest_strikes[code] = min(strikes, it.fewest_strikes.get(code) else strikes)
  )
}
