// Changing a note, a notch or a lever of the draft, and what's then chosen and heard.
import ../bell { Bell }
import ../draft { MachineChange, NoteChange }
import ../drum { Lever }
import ../puzzle { Length, Note }
import ../ringing
import ./choice { Choice }
import ./saved_draft
import ./workshop

pub fn add_note(bell: Bell, length: Length) {
  workshop.stop_playback()
  if saved_draft.change_tune(:add(Note { bell, length })) is not none { ringing.ring(bell) }
}

pub fn remove_last_note() {
  workshop.stop_playback()
  _ = saved_draft.change_tune(:remove_last)
}

pub fn change_note(change: NoteChange) {
  place = choice.note else return
  workshop.stop_playback()
  _ = saved_draft.change_tune(:at(place, change)) else return choice.clear()
  match change {
    :set_bell(bell) => ringing.ring(bell)
    :remove => choice.clear()
    :set_length(_) | :put_before(_) => {}
  }
}

pub fn allows(change: MachineChange) -> Bool { saved_draft.machine.changed(change) is not none }

// Chooses the part that was changed or added.
pub fn change_machine(change: MachineChange) {
  changed = saved_draft.change_machine(change) else return choice.clear()
  choice.set(match change {
    :add_notch => some(:notch(changed.later.drum.notches.size - 1))
    :set_pin(index, _) | :put_notch_before(index) => some(:notch(index))
    :add_lever(_) => changed.later.levers.last().map(lever => Choice.lever(lever))
    :set_turn(lever, turn) => some(:lever(Lever { ..lever, turn }))
    :remove_notch(_) | :remove_lever(_) => none
  })

  if change is :set_pin(_, some(bell)) {
    workshop.stop_playback()
    ringing.ring(bell)
  }
}
