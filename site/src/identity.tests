import ./helpers/samples { puzzle_of }

const sample = puzzle_of("E2 D2", "D.", "E3 g2 E1 c1")

test "a code has the levers from the lowest bell and the shortest turn, as saved keys do" {
  expect code_of(sample) == "E2D2/D./g2E1E3c1"
}

test "only the order of its levers can change and leave a puzzle the same" {
  expect is_same_puzzle(sample, puzzle_of("E2 D2", "D.", "c1 E1 E3 g2"))
  (tune, drum, levers) = each(
    ("E2 D4", "D.", "E3 g2 E1 c1"),
    ("E2 D2", ".D", "E3 g2 E1 c1"),
    ("E2 D2", "D.", "E3 g2 E1"),
    ("E2 D2", "D.", "E3 g1 E1 c2"),
  )

  expect not is_same_puzzle(sample, puzzle_of(tune, drum, levers))
}

test "a saved key is read with its levers in any order, but not without them" {
  expect puzzle_coded("E2D2/D./E3g2E1c1") == sample
  expect puzzle_coded("E2D2/D.") is none
}
