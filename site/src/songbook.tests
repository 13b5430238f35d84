import ./game { Game }
import ./par { best_solution }
import ./survey { survey }

// These were worked out by a separate program, which counted every solution.
expect songs.map(song => best_solution(song.puzzle)?.size else 0)
  == [2, 4, 6, 7, 8, 8, 10, 11, 8, 10, 12, 13]

test "every bell of a song has two or three levers" {
  for song in songs {
    for note in song.puzzle.tune { expect song.puzzle.levers_of(note.bell).size is 2 | 3 }
  }
}

test "every song can also be finished in more strikes than par" {
  for song in songs {
    ending = survey(song.puzzle) else panic("a song has no solution")
    expect ending.fewest == best_solution(song.puzzle)?.size
    expect ending.most > ending.fewest
  }
}

// For each way of always taking a longest right run, whether it ends at par.
fn greedy_endings(game: Game) -> List<Bool> {
  :unfinished(rung) =
    game.verdict() else return [game.strikes.size == best_solution(game.puzzle)?.size]
  rest = game.puzzle.melody()[rung..]
  right = game.puzzle.levers.filter(lever => rest.starts_with(game.phrase_of(lever)))
  longest = right.map(lever => game.phrase_of(lever).size).max() else return [false]
  right.filter(lever => game.phrase_of(lever).size == longest).flat_map(lever => {
    var next = copy game
    _ = next.strike(lever)
    greedy_endings(next)
  })
}

test "only on the first two songs is taking a longest right run sure to reach par" {
  easy = songs.filter(song => not greedy_endings(Game(song.puzzle)).has(false))
  expect easy.map(song => song.title) == ["Hot Cross Buns", "Three Blind Mice"]
}

test "on song 8, always taking a longest right run never reaches par" {
  expect not greedy_endings(Game(songs[7].puzzle)).has(true)
}

test "song 8 has two levers to a bell, and the crowded drum that lacks notes, as its tip says" {
  puzzle = songs[7].puzzle
  expect puzzle.bells().all(bell => puzzle.levers_of(bell).size == 2)
  expect puzzle.drum.notches.count(pin => pin is none) * 10 < puzzle.drum.notches.size
  expect puzzle.melody().count(bell => not puzzle.drum.notches.has(bell)) > 1
}
