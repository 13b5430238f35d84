// The tune that the player is composing, and the work of making a puzzle of it.
import router
import storage
import widgets/toasts
import ./bell { Bell }
import ./links
import ./notation { most_notes }
import ./pinsmith { Level, Pinsmith, rounds_for_a_draft }
import ./puzzle { Length, Note }
import ./ringing
import ./session
import ./shelf

pub const fewest_notes = 6
pub const batches = 100

const drafts = 6

type Change = add(Note) | remove_last | replace(List<Note>)

live saved_tune = storage.slot("carillon-draft", "")
pub live tune = notation.parse_tune(@saved_tune.value) else []

live saved_title = storage.slot("carillon-title", "")
pub live title = @saved_title.value

pub var is_open = false
pub var batches_done = 0

pub fn open() {
  session.hush()
  @is_open = true
}

pub fn close() {
  pin_drum.stop()
  session.hush()
  @is_open = false
}

pub fn set_title(text: Str) { @saved_title.set(text) }

pub fn add_note(bell: Bell, length: Length) {
  if change_tune(:add(Note { bell, length })).size < most_notes { ringing.ring(bell) }
}

pub fn remove_note() { _ = change_tune(:remove_last) }

// Offers to bring back the tune that was there, which in turn offers to bring back this one.
pub action replace_tune(notes: List<Note>) {
  overlap if running

  var wanted = notes
  loop {
    notice = if wanted.is_empty() { "The tune was cleared." } else { "The tune was replaced." }
    wanted = change_tune(:replace(wanted))
    if wanted.is_empty() { return }
    if not await toasts.show_with_button(notice, "Bring it back") { return }
  }
}

// Changes the newest saved tune, which may be another tab's, and returns what that was.
fn change_tune(change: Change) -> List<Note> {
  // An offer can be taken up after the workshop has closed, when it's the game's tune that plays.
  if @is_open { session.hush() }
  @saved_tune.change(it => {
    earlier = notation.parse_tune(it) else []
    it = notation.write_tune(changed(earlier, change))
    earlier
  })
}

fn changed(notes: [Note], change: Change) -> List<Note> {
  match change {
    :add(note) => if notes.size < most_notes { notes + [note] } else { notes }
    :remove_last => notes[..max(0, notes.size - 1)]
    :replace(others) => others
  }
}

// Opens the puzzle when it's ready. The work is done in batches, so that the page stays alive.
pub action pin_drum(level: Level) {
  skip if running

  if @tune.size < fewest_notes { return }
  var smith = Pinsmith(@tune, level, Random.below(1_000_000_000))
  for batch in 0..batches {
    @batches_done = batch
    await sleep(1ms)
    smith.tinker(drafts * rounds_for_a_draft / batches)
  }

  shelf.add(smith.best_puzzle(), @title)
  session.hush()
  @is_open = false
  router.push(links.address_of(smith.best_puzzle(), @title))
}
