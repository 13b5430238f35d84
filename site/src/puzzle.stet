// A puzzle is a tune, and the machine that has to play it.
import ./bell { Bell }
import ./drum { Drum, Lever, bells_of, music }

// How long a note lasts, in half beats. Rhythm shapes the playback, and has no part in the rules.
pub type Length = Int where 1 <= it <= 9
pub data Note { bell: Bell, length: Length }

pub data Puzzle { tune: List<Note>, drum: Drum, levers: List<Lever> }

// How a run of strikes stands. `rung` counts the notes of the tune that it has played, and `place`
// is the first note that differs from the tune or comes after its end.
pub type Verdict = unfinished(rung: Size) | astray(place: Size) | solved

pub fn Puzzle.melody(self) -> List<Bell> { @tune.map(note => note.bell) }

// The brief's rule, which the claims here and in the search for par are measured against.
pub spec fn is_solution(puzzle: Puzzle, strikes: [Lever]) -> Bool {
  music(puzzle.drum, 0, strikes) == puzzle.tune.map(note => note.bell)
}

pub spec fn is_right_so_far(puzzle: Puzzle, strikes: [Lever]) -> Bool {
  music(puzzle.drum, 0, strikes).is_prefix_of(puzzle.tune.map(note => note.bell))
}

pub fn Puzzle.judge(self, strikes: [Lever]) -> Verdict {
  spec heard = music(@drum, 0, strikes)
  spec wanted = @tune.map(note => note.bell)
  claim (result == :solved) == is_solution(self, strikes)
  claim (result is :astray(_)) == not heard.is_prefix_of(wanted)
  claim if result is :unfinished(rung) { rung == heard.size and rung < wanted.size }
  claim if result is :astray(place) {
    place < heard.size
      and place <= wanted.size
      and heard[..place] == wanted[..place]
      and wanted.get(place) != heard[place]
  }

  claim terminates
  claim never panics

  notes = bells_of(@drum.perform(strikes))
  melody = @melody()
  for place, bell in notes {
    if melody.get(place) != bell { return :astray(place) }
  }

  if notes.size == melody.size { :solved } else { :unfinished(notes.size) }
}

// The bells that the puzzle uses, from the lowest.
pub fn Puzzle.bells(self) -> List<Bell> {
  Bell.all.filter(bell => @drum.notches.has(bell) or @levers.any(lever => lever.bell == bell))
}

// A bell's levers, from the shortest turn.
pub fn Puzzle.levers_of(self, bell: Bell) -> List<Lever> {
  @levers.filter(lever => lever.bell == bell).sorted_by(lever => lever.turn)
}
