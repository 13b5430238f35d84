// Whether the workshop is open, and whether the machine's controls are out.
import ../session
import ./choice
import ./finishing
import ./saved_draft

pub var is_open = false

// Someone who only wants the drum pinned need never see the machine's controls.
pub var is_unfolded = false

// Whatever is chosen is there to be seen.
tested claim if choice.note is some(place) { @is_open and place < saved_draft.tune.size }

tested claim if choice.notch is some(index) {
  @is_open and index < saved_draft.machine.drum.notches.size
}

tested claim if choice.lever is some(lever) { @is_open and saved_draft.machine.levers.has(lever) }

pub fn open() {
  session.hush()
  @is_open = true
}

pub fn close() {
  finishing.stop_pinning()
  leave()
}

// This is for a pinning that has finished, which `close` would stop.
pub fn leave() {
  session.hush()
  choice.clear()
  @is_open = false
}

pub fn toggle_fold() {
  @is_unfolded = not @is_unfolded
  if not @is_unfolded and choice.note is none { choice.clear() }
}

pub fn stop_playback() {
  // An offer can be taken up after the workshop has closed, when it's the game's tune that plays.
  if @is_open { session.hush() }
}
