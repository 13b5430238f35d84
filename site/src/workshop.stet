// The tune that the player is composing, and the work of making a puzzle of it.
import router
import storage
import widgets/toasts
import ./bell { Bell }
import ./notation { most_notes }
import ./pinsmith { Level, Pinsmith, rounds_for_a_draft }
import ./puzzle { Length, Note }
import ./ringing
import ./session

pub const fewest_notes = 6
pub const batches = 100

const drafts = 6

live saved_tune = storage.slot("carillon-draft", "")
pub live tune = notation.parse_tune(@saved_tune.value) else []

pub var is_open = false
pub var batches_done = 0

pub fn open() {
  session.hush()
  @is_open = true
}

pub fn close() {
  pin_drum.stop()
  ringing.stop_reciting()
  @is_open = false
}

pub fn set_tune(notes: [Note]) {
  ringing.stop_reciting()
  @saved_tune.set(notation.write_tune(notes))
}

pub fn add_note(bell: Bell, length: Length) {
  if @tune.size >= most_notes { return }
  set_tune(@tune + [Note { bell, length }])
  ringing.ring(bell)
}

pub fn remove_note() { set_tune(@tune[..max(0, @tune.size - 1)]) }

pub action clear() {
  overlap if running

  cleared = @tune
  set_tune([])
  if await toasts.show_with_button("The tune was cleared.", "Bring it back") { set_tune(cleared) }
}

pub fn toggle_recital() {
  if ringing.recital_place is none { ringing.recite(@tune) } else { ringing.stop_reciting() }
}

// Opens the puzzle when it's ready. The work is done in batches, so that the page stays alive.
pub action pin_drum(title: Text, level: Level) {
  skip if running

  if @tune.size < fewest_notes { return }
  var smith = Pinsmith(@tune, level, Random.below(1_000_000_000))
  for batch in 0..batches {
    @batches_done = batch
    await sleep(1ms)
    smith.tinker(drafts * rounds_for_a_draft / batches)
  }

  written = notation.write(smith.best_puzzle())
  ringing.stop_reciting()
  @is_open = false
  router.push("#{written.tune}/{written.drum}/{written.levers}/{title.trim()}")
}
