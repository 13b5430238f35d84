// When each step is played. The drum keeps the tune's rhythm, by hurrying over its bare notches.
import ./drum { bells_of }
import ./game { Game }

pub table Tempo | half_beat: Duration {
  brisk         | 130ms
  stately       | 220ms
}

// How long a bare notch takes when no note is waiting behind it.
const idle_notch = 70ms

// The wait between the step that was just played and the next. A note's length is shared equally
// among the steps from it to the next note.
pub fn pause_after_step(game: Game, tempo: Tempo) -> Duration {
  played = game.played_steps()
  last_note = played.find_last_where(step => step.bell() is not none)
    else panic("the first step rings a bell")
  to_next_note =
    game.steps[game.played..].find_where(step => step.bell() is not none) else return idle_notch

  // A note that's past the end of the tune has no length of its own.
  length = game.puzzle.tune.get(bells_of(played).size - 1)?.length else 2
  tempo.half_beat * length / (game.played + to_next_note - last_note)
}
