// The game that's being played.
import ./drum { Lever }
import ./game { Game }
import ./par { best_solution }
import ./songbook { songs }

pub var song = songs[0]
pub var game = Game(songs[0].puzzle)

pub live par =
  best_solution(@song.puzzle)?.size else panic("only a song that can be solved is opened")

pub live verdict = @game.verdict()

pub fn strike(lever: Lever) { _ = @game.strike(lever) }

pub fn undo() { @game.take_back() }

pub fn start_over() { @game = Game(@song.puzzle) }
