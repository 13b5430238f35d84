// The game that's being played.
import ./backlog { Backlog }
import ./drum { Lever }
import ./game { Game }
import ./hints { hint_for }
import ./par { best_solution }
import ./progress
import ./puzzle { Note }
import ./ringing
import ./score
import ./songbook { Song, songs }
import ./timing { pause_after_step }

pub var song = songs[0]
pub var game = Game(songs[0].puzzle)

// This outlasts Undo and Start over, so that a lever is heard however soon it's taken back.
var backlog = Backlog()

// The copy of a solved game that the machine is playing through by itself.
var peal: Game? = none

// The lever that has the pointer, a finger or the focus.
var to_preview: Lever? = none

var wants_hint = false

// The drum never stops while a strike has steps left to play.
tested claim run_machine.running or (@game.played == @game.steps.size and @backlog.is_empty())

// No strike waits its turn: all that the drum has left to turn is the latest one's.
tested claim @game.steps[@game.played..].all(step => step is :notch(_))

// No tune is played while a strike's pins are ringing.
tested claim if run_machine.running { ringing.recital_place is none and @peal is none }

// The game that's judged is on the puzzle that's drawn, and only a solved one rings out.
tested claim @game.puzzle == @song.puzzle
tested claim if @peal is some(peal) { @verdict == :solved and peal.steps == @game.steps }

pub live par =
  best_solution(@song.puzzle)?.size else panic("only a song that can be solved is opened")

pub live verdict = @game.verdict()
pub live hint = if @wants_hint { hint_for(@game) } else { none }
pub live is_at_par = @verdict == :solved and @game.strikes.size == @par
pub live shown = @peal else @game
pub live is_pealing = @peal is not none
pub live is_performing = listen.running or ringing.recital_place is not none or ring_out.running

// A preview waits for the drum to stop, since it's counted from where the drum is drawn.
pub live previewed = if @verdict is :unfinished(_) and not run_machine.running {
  @to_preview
} else {
  none
}

pub live places = score.places(
  @song.puzzle.tune,
  @shown.played_steps(),
  @previewed.map(lever => @game.phrase_of(lever)) else [],
)

pub fn start_preview(lever: Lever) { @to_preview = lever }

pub fn end_preview(lever: Lever) {
  if @to_preview == lever { @to_preview = none }
}

pub fn ask_for_hint() { @wants_hint = true }

pub fn open(chosen: Song) {
  @song = chosen
  @to_preview = none
  start_over()
}

pub fn strike(lever: Lever) {
  if not @game.strike(lever) { return }
  @to_preview = none
  @wants_hint = false
  hush()
  @backlog.add(@game.catch_up(), Clock.monotonic())
  run_machine()
  if @game.verdict() == :solved {
    progress.record(@game)
    ring_out(1400ms)
  }
}

pub fn undo() {
  // A hint to take back strikes counts down, and then shows the way on.
  @wants_hint = @hint is some(:take_back(_))
  hush()
  @game.take_back()
}

pub fn start_over() {
  @wants_hint = false
  hush()
  if @backlog.is_empty() { run_machine.stop() }
  @game = Game(@song.puzzle)
}

// Plays the tune, by machine if it has been solved, or stops it if it's playing.
pub fn toggle_performance() {
  if @verdict == :solved and not @is_performing {
    ring_out(0s)
  } else {
    toggle_recital(@song.puzzle.tune)
  }
}

// Plays any tune as it's written, or stops the one that's playing.
pub fn toggle_recital(tune: [Note]) {
  if @is_performing { hush() } else { listen(tune) }
}

// Stops any playing that no strike is waiting for.
pub fn hush() {
  listen.stop()
  ringing.stop_reciting()
  ring_out.stop()
  @peal = none
}

// A new strike cuts a pause short. No step is lost by that, since none is held across a pause.
action run_machine() {
  restart if running

  while not @backlog.is_empty() {
    pause = @backlog.pause(Clock.monotonic())
    if pause > 0s { await sleep(pause) }
    if @backlog.take_next() is some(step) { ringing.sound(step) }
  }

  while @game.played < @game.steps.size {
    await sleep(pause_after_step(@game, :brisk))
    if @game.play_step() is some(step) { ringing.sound(step) }
  }
}

action listen(tune: List<Note>) {
  skip if running

  if run_machine.running {
    await until not run_machine.running

    // The drum stops just as its last pin rings, which mustn't be taken for part of the tune.
    await sleep(800ms)
  }

  ringing.recite(tune)
}

action ring_out(breath: Duration) {
  restart if running

  await until not run_machine.running
  await sleep(breath)
  var replay = @game.rewound()
  @peal = replay
  await sleep(400ms)
  while replay.play_step() is some(step) {
    @peal = replay
    if step.bell() is some(bell) { ringing.ring(bell) }
    await sleep(pause_after_step(replay, :stately))
  }

  @peal = none
}
