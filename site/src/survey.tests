import ./helpers/samples { puzzle_of }

test "a hasty player finishes, but takes the tempting lever two times in three" {
  ending = survey(puzzle_of("E1 C1 C1 D1 E1", ".CD.ED", "E2 E1 C1 C4")) else panic("it's solvable")
  expect (ending.fewest, ending.most) == (2, 3)

  // After E1, C4 rings four notes and C1 two, so par comes 1/3 × 4/6 of the time.
  expect ending.chance_of_fewest.to_fixed(3) == "0.222"
}

test "a puzzle with no solution has no ending" {
  expect survey(puzzle_of("E2 D2", "DC", "E2 D1")) is none
}
