// The draft's tune, in which any note can be chosen and changed.
import icons { Icon }
import ../notation { most_notes }
import ../puzzle { Length, Note }
import ../ringing
import ../score
import ../wording
import ../workshop/choice
import ../workshop/editing
import ../workshop/reporting
import ../workshop/saved_draft
import ./rack { Rack }

pub view DraftTune() {
  heights = score.heights(saved_draft.tune.map(note => note.bell))

  <Rack id="notes" class="stave" aria-label="Notes">
    for place, note in saved_draft.tune key place {
      <NoteButton place={place} note={note} height={heights[place]}/>
    }
  </Rack>
}

view NoteButton(place: Size, note: Note, height: F64) {
  is_marked = reporting.marks_note(place)
  remark = if is_marked { ", where your machine stops short" } else { "" }

  <button
    class="plain note"
    class.marked={is_marked}
    style.--bell={note.bell.color}
    style.--height={height}
    style.--length={note.length}
    tabindex={if place == (choice.note else 0) { 0 } else { -1 }}
    aria-label="Note {place + 1}: {note.bell.spoken}, {wording.length_name(note.length)}{remark}"
    aria-pressed={choice.note == place}
    aria-current={if ringing.recital_place == place { "step" }}
    on.click={choice.toggle(:note(place))}
  >
    <span class="bead">{note.bell.mark}</span>
    <span class="length">{note.length}</span>
  </button>
}

pub view NoteTools(new_length: Length) {
  chosen = choice.note

  fn leave() {
    place = choice.note else return
    choice.clear()
    await rack.focus("notes", place)
  }

  fn remove() {
    place = choice.note else return
    editing.change_note(:remove)
    await rack.focus("notes", place)
  }

  <div class="tools" role="group" aria-label="The chosen note">
    <button
      aria-label="Insert a note before it"
      disabled={chosen is none or saved_draft.tune.size == most_notes}
      on.click={editing.change_note(:put_before(new_length))}
    >
      <Icon name={icons.between_vertical_start}/>"Insert before"
    </button>
    <button aria-label="Remove the note" disabled={chosen is none} on.click={await remove()}>
      <Icon name={icons.trash_2}/>"Remove"
    </button>
    <button disabled={chosen is none} on.click={await leave()}>
      <Icon name={icons.check}/>"Done"
    </button>
  </div>
}
