const sample = Written { tune: "g2 G1 c4", drum: "G.c", levers: "g3 g1" }

test "a puzzle is read letter by letter" {
  puzzle = parse(sample) else panic("it wasn't read")
  expect puzzle.tune.map(note => (note.bell, note.length)) == [(:low_g, 2), (:g, 1), (:high_c, 4)]
  expect puzzle.drum.notches == [Bell.g, none, Bell.high_c]
  expect puzzle.levers == [Lever { bell: :low_g, turn: 3 }, Lever { bell: :low_g, turn: 1 }]
}

test "a puzzle that the page has room for is read back as it was written" (puzzle: Puzzle) {
  has_room =
    1 <= puzzle.tune.size <= 48 and puzzle.drum.notches.size <= 32 and fits_keyboard(puzzle.levers)
  expect parse_start(write(puzzle)) == if has_room { some(puzzle) } else { none }
}

test "a miswritten tune is refused" {
  expect parse(Written { ..sample, tune: each("", "C", "C0", "H2", "2C", "C22", "é2") }) is none
}

test "a miswritten drum is refused" {
  expect parse(Written { ..sample, drum: each("", " ", "C1", "C-D") }) is none
}

test "levers that don't turn the drum, are doubled or crowd one bell are refused" {
  expect parse(Written { ..sample, levers: each("C0", "C1 C1", "C1 C2 C3 C4") }) is none
}

test "the largest puzzle is read, and a larger one isn't" {
  expect parse(Written { ..sample, tune: "C1".repeat(48), drum: ".".repeat(32) }) is not none
  expect parse(Written { ..sample, tune: "C1".repeat(49) }) is none
  expect parse(Written { ..sample, drum: ".".repeat(33) }) is none
}
