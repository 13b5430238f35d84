import ./helpers/samples { puzzle_of, strikes_of }

fn verdict(strikes: Str) -> Verdict {
  puzzle_of("E2 D2 C4", "D.CG", "E1 E3 E4 C1").judge(strikes_of(strikes))
}

test "the tune counts whether the drum or a lever rings its last note" {
  expect verdict("E3") == :solved
  expect verdict("E1 C1") == :solved
}

test "the start of the tune isn't a solution" {
  expect verdict("") == :unfinished(0)
  expect verdict("E1") == :unfinished(2)
}

test "the whole tune isn't a solution if another note follows it" {
  expect verdict("E4") == :astray(3)
  expect verdict("E3 C1") == :astray(3)
}

test "the first wrong note is the one that's reported" {
  expect verdict("C1") == :astray(0)
  expect verdict("E1 E3") == :astray(2)
}

test "the keyboard is in order, and the tower has a bell that only the drum rings" {
  puzzle = puzzle_of("E2 D2 C4", "D.", "E3 C1 E1")
  expect puzzle.bells() == [:c, :d, :e]
  expect puzzle.levers_of(:e) == strikes_of("E1 E3")
}
