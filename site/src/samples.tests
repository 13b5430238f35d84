// Helpers that the tests of the rules share.
import ./drum { Lever }
import ./notation { Written }
import ./puzzle { Puzzle }

pub fn puzzle_of(tune: Str, drum: Str, levers: Str) -> Puzzle {
  notation.parse(Written { tune, drum, levers }) else panic("the sample is miswritten")
}

pub fn strikes_of(text: Str) -> List<Lever> {
  notation.parse_levers(text) else panic("the strikes are miswritten")
}
