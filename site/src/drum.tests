const drum = Drum { notches: [Bell.d, none, Bell.e, Bell.f] }

fn rung(strikes: [Lever]) -> List<Bell> { bells_of(drum.perform(strikes)) }

test "a lever rings its own bell, and then the pins that pass" {
  expect rung([]) == []
  expect rung([Lever { bell: :c, turn: 3 }]) == [:c, :d, :e]
}

test "a strike takes up the drum where the last one left it" {
  short = Lever { bell: :c, turn: 1 }
  expect rung([short, short, short]) == [:c, :d, :c, :c, :e]
}

test "a pin sounds again each time that it comes round" {
  expect rung([Lever { bell: :c, turn: 9 }]) == [:c, :d, :e, :f, :d, :e, :f, :d]
}
