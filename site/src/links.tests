import ./helpers/samples { puzzle_of }

test "songs are numbered from 1" {
  expect song_at("1")?.title == "Hot Cross Buns"
  expect song_at("12")?.title == "Ding Dong Merrily"
  expect song_at(each("0", "13", "-1", "-9223372036854775808", "")) is none
}

test "every puzzle of the songbook survives being written into a link" {
  for song in songs {
    expect song_at("{code_of(song.puzzle)}/")?.puzzle == song.puzzle
  }
}

test "a title may have slashes, be missing or be too long" {
  expect song_at("C2/./C1/3/4 time")?.title == "3/4 time"
  expect song_at(each("C2/./C1/", "C2/./C1/ "))?.title == "A Tune of Your Own"
  expect song_at("C2/./C1/{"é".repeat(99)}")?.title == "é".repeat(40)
}

test "an address escapes its title as any Href would, and keeps its other slashes" (title: Text) {
  puzzle = puzzle_of("C2", "..", "D1 C1")
  for text in [title, "..", `a/b #?%\ é`] {
    expected: Href = "#C2/../C1D1/{title_from(text)}"
    expect "{address_of(puzzle, text)}" == "{expected}"
  }
}

test "a link that's cut short, or can't be solved, opens nothing" {
  expect song_at(each("C2/.", "C2/./", "C2/./C", "C2/./C1", "C2/.//", "C2/./C/", "C2/D/C1/"))
    is none
}

test "wherever a link is cut, it's refused or opens the same puzzle" {
  song = each(songs)
  link = "{code_of(song.puzzle)}/3/4 time"
  for end in 0..=link.size {
    if song_at(link[..end]) is some(opened) { expect opened.puzzle == song.puzzle }
  }
}

test "no address makes it panic" (fragment: Text) { _ = song_at(fragment) }
