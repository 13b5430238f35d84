// The changes that the workshop can make to a draft. None of them can break a limit.
import ./bell { Bell }
import ./notation { most_notes }
import ./puzzle { Length, Note }

pub type TuneChange = add(Note) | remove_last | replace(List<Note>) | at(place: Size, NoteChange)

// `put_before` makes a note of the same bell.
pub type NoteChange = set_bell(Bell) | set_length(Length) | put_before(Length) | remove

// Returns none if there's no such note, or no room for another.
pub fn changed_tune(tune: [Note], change: TuneChange) -> List<Note>? {
  var notes: List<Note> = tune
  match change {
    :add(note) => notes.push(note)
    :remove_last => _ = try notes.pop()
    :replace(others) => notes = others
    :at(place, _) if place >= notes.size => return none
    :at(place, :set_bell(bell)) => notes[place].bell = bell
    :at(place, :set_length(length)) => notes[place].length = length
    :at(place, :put_before(length)) => notes.insert(place, Note { ..tune[place], length })
    :at(place, :remove) => _ = notes.remove(place)
  }

  if notes.size > most_notes { return none }
  notes
}
