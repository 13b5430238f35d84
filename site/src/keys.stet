// The computer's keys, which lie in the same rows and columns as the levers.
import widgets/shortcuts { Command, Keys }
import ./drum { Lever }
import ./puzzle { Puzzle }
import ./session
import ./wording

pub type Move = strike(Lever) | undo | start_over | listen | hint

const key_rows = ["qwertyuiop[", "asdfghjkl;'", "zxcvbnm,./-"]

pub const other_commands: List<Command<Move>> = [
  Command { id: :undo, label: "Undo", keys: "backspace" },
  Command { id: :start_over, label: "Start over", keys: "shift+backspace" },
  Command { id: :listen, label: "Listen", keys: "1" },
  Command { id: :hint, label: "Hint", keys: "2" },
]

var listener = shortcuts.Listener()

pub fn key_for(puzzle: Puzzle, lever: Lever) -> Keys {
  row = puzzle.levers_of(lever.bell).count(other => other.turn < lever.turn)
  column = puzzle.bells().count(bell => bell.semitones < lever.bell.semitones)
  key_rows[row][column..column + 1]
}

pub fn press(event: KeyEvent) {
  // A key that's held down is one strike, and not a roll.
  if event.repeat { return }

  puzzle = session.song.puzzle
  strikes = puzzle.levers.map(lever => Command {
    id: Move.strike(lever),
    label: wording.lever_name(lever),
    keys: key_for(puzzle, lever),
  })

  move = @listener.press(event, strikes + other_commands) else return
  match move {
    :strike(lever) => session.strike(lever)
    :undo => session.undo()
    :start_over => session.start_over()
    :listen => session.toggle_performance()
    :hint => session.ask_for_hint()
  }
}
