// Every sound goes through here, so that the bells that swing are the ones that are heard.
import storage
import ./bell { Bell }
import ./drum { Step }
import ./puzzle { Note }
import ./speaker { Speaker }
import ./timing { Tempo }

// How many times each bell has rung. A new count starts a new swing.
pub var strokes = Map<Bell, Int>()

var last_recited: Size = 0
pub live recital_place = if recite.running { some(@last_recited) } else { none }

live saved_mute = storage.slot("carillon-muted", false)
pub live is_muted = @saved_mute.value

pub fn toggle_mute() { @saved_mute.set(not @is_muted) }

// This follows the saved value, and not the button, since Mute may be pressed in another tab.
task obey_mute {
  run while @is_muted

  Speaker.silence()
}

pub fn ring(bell: Bell) {
  claim before Speaker.ring(_) { not @is_muted }

  @strokes.get_or_insert(bell, 0) += 1
  if not @is_muted { Speaker.ring(bell) }
}

pub fn sound(step: Step) {
  claim before Speaker.click() { not @is_muted }
  claim before Speaker.ring(_) { not @is_muted }

  if step is :notch(_) and not @is_muted { Speaker.click() }
  if step.bell() is some(bell) { ring(bell) }
}

// Plays a tune as it's written, without the levers or the drum.
pub action recite(tune: List<Note>) {
  restart if running

  for place, note in tune {
    @last_recited = place
    ring(note.bell)
    await sleep(Tempo.stately.half_beat * note.length)
  }
}

pub fn stop_reciting() { recite.stop() }
