// The player's best result for each puzzle, which the browser keeps.
import json { Json }
import storage
import ./game { Game }
import ./identity { code_of, puzzle_coded }
import ./puzzle { Puzzle, is_solution }

// The key is the whole puzzle, so a result never passes to a song that's been moved or pinned anew.
data Progress { fewest_strikes: Map<Text, Int> = Map() }
Progress is Json

live saved = storage.slot("carillon-progress", Progress {})

live bests = lowest_for_each_puzzle(@saved.value.fewest_strikes)

pub fn best(puzzle: Puzzle) -> Int? { @bests.get(code_of(puzzle)) }

// An older page saved a result under its levers as they were written, so a puzzle may have several.
fn lowest_for_each_puzzle(results: Map<Text, Int>) -> Map<Text, Int> {
  var lowest = Map<Text, Int>()
  for written, strikes in results {
    code = code_of(puzzle_coded(written) else continue)
    lowest[code] = min(strikes, lowest.get(code) else strikes)
  }

  lowest
}

pub fn record(game: Game) {
  // Every caller has to prove this, so a result is kept only for the whole tune.
  proved require is_solution(game.puzzle, game.strikes)

  (code, strikes) = (code_of(game.puzzle), game.strikes.size)
  @saved.change(
    it => it.fewest_strikes[code] = min(strikes, it.fewest_strikes.get(code) else strikes)
  )
}
