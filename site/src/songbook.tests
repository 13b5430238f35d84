import ./par { best_solution }
import ./survey { survey }

// These were worked out by a separate program, which counted every solution.
expect songs.map(song => best_solution(song.puzzle)?.size else 0)
  == [2, 4, 6, 7, 8, 8, 10, 11, 8, 10, 12, 13]

test "every bell of a song has two or three levers" {
  for song in songs {
    for note in song.puzzle.tune { expect song.puzzle.levers_of(note.bell).size is 2 | 3 }
  }
}

test "every song can also be finished in more strikes than par" {
  for song in songs {
    ending = survey(song.puzzle) else panic("a song has no solution")
    expect ending.fewest == best_solution(song.puzzle)?.size
    expect ending.most > ending.fewest
  }
}
