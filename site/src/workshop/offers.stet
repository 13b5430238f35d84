// Clear and Start from, which replace the player's work and offer to bring it back.
import widgets/toasts
import ../draft { Draft, machine_of }
import ../puzzle { Note }
import ../songbook { Song }
import ./choice
import ./saved_draft
import ./workshop

// What an offer can bring back.
type Work = tune(List<Note>) | draft(Draft)

fn Work.is_blank(self) -> Bool {
  match self {
    :tune(notes) => notes.is_empty()
    :draft(whole) => whole.is_blank()
  }
}

table notice_for(put_in: Work) -> Str {
  :tune([]) => "The tune was cleared."
  :tune(_)  => "The tune was replaced."
  :draft(_) => "The draft was replaced."
}

pub fn clear_tune() { replace_with_offer(:tune([])) }

pub fn start_from(song: Song) {
  copied =
    machine_of(song.puzzle.drum, song.puzzle.levers) else panic("a song is within the limits")
  replace_with_offer(:draft(Draft { tune: song.puzzle.tune, title: song.title, machine: copied }))
}

// Offers to bring back what was there. Taking up that offer makes another, and so on.
action replace_with_offer(wanted: Work) {
  overlap if running

  var put_in = wanted, taken_out = swap(wanted)

  // An offer that brought back nothing would be mistaken for an earlier one.
  if wanted is :draft(copied) and taken_out is :draft(own) and own.is_same_as(copied) { return }
  while not taken_out.is_blank() {
    if not await toasts.show_with_button(notice_for(put_in), "Bring it back") { return }
    put_in = taken_out
    taken_out = swap(put_in)
  }
}

fn swap(wanted: Work) -> Work {
  choice.clear()
  workshop.stop_playback()
  match wanted {
    :tune(notes) => :tune(saved_draft.swap_tune(notes))
    :draft(whole) => :draft(saved_draft.swap_draft(whole))
  }
}
