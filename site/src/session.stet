// The game that's being played.
import ./drum { Lever }
import ./game { Game }
import ./par { best_solution }
import ./ringing
import ./score
import ./songbook { songs }
import ./timing { pause_after_step }

pub var song = songs[0]
pub var game = Game(songs[0].puzzle)

pub live par =
  best_solution(@song.puzzle)?.size else panic("only a song that can be solved is opened")

pub live verdict = @game.verdict()
pub live places = score.places(@song.puzzle.tune, @game.played_steps())

pub fn strike(lever: Lever) {
  if @game.strike(lever) { run_machine() }
}

pub fn undo() { @game.take_back() }

pub fn start_over() { @game = Game(@song.puzzle) }

// Only one of these runs, so a strike that comes early waits for those before it.
action run_machine() {
  skip if running

  while @game.play_step() is some(step) {
    ringing.sound(step)
    if @game.played == @game.steps.size { return }
    await sleep(pause_after_step(@game, :brisk))
  }
}
