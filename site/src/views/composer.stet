// The workshop's dialog, in which a tune is tapped out on the bells.
import icons { Icon }
import ../bell { Bell }
import ../links { longest_title, usual_title }
import ../notation { most_notes }
import ../pinsmith { Level }
import ../puzzle { Length }
import ../ringing
import ../score
import ../session
import ../workshop { fewest_notes }
import ./belfry { HangingBell }
import ./panel { Panel }
import ./tune { Tune }

table NoteValue | label: Str | length: Length {
  short         | "Short"    | 1
  medium        | "Medium"   | 2
  long          | "Long"     | 4
}

var note_value = NoteValue.medium
var level = Level.tricky

pub view Composer() {
  <Panel title="Workshop" on.close={workshop.close()}>
    <p>
      "Tap out a tune on the bells. The pinsmith will make a puzzle of it, for you to solve or to send to a friend."
    </p>
    <fieldset disabled={workshop.pin_drum.running} aria-label="Your tune">
      <Bells/>
      <Tools/>
      <Draft/>
      <Order/>
    </fieldset>
    if workshop.pin_drum.running {
      <progress
        aria-label="Pinning the drum"
        max={workshop.batches}
        value={workshop.batches_done}
      ></progress>
    }
  </Panel>
}

view Draft() {
  <div class="draft">
    if workshop.tune.is_empty() {
      <button on.click={workshop.replace_tune(session.song.puzzle.tune)}>
        "Or start from {session.song.title}"
      </button>
    } else {
      <Tune places={score.places(workshop.tune, [], [])} current={ringing.recital_place}/>
    }
    <small role="status">{count_notes(workshop.tune.size)}</small>
  </div>
}

fn count_notes(count: Size) -> Text {
  if count < fewest_notes {
    return "A puzzle needs {(fewest_notes - count).with_noun("more note", "more notes")}."
  }

  if count == most_notes { "{count} notes, which is all that will fit." } else { "{count} notes" }
}

view Bells() {
  <div class="bells">
    for bell in Bell.all {
      <button
        class="plain"
        aria-label="Add {bell.spoken}"
        disabled={workshop.tune.size == most_notes}
        on.click={workshop.add_note(bell, @note_value.length)}
      >
        <HangingBell bell={bell}/>
      </button>
    }
  </div>
}

view Tools() {
  is_empty = workshop.tune.is_empty()

  <div class="row">
    <div class="segmented" role="group" aria-label="Length of the next note">
      for choice in NoteValue.all {
        <button aria-pressed={@note_value == choice} on.click={@note_value = choice}>
          {choice.label}
        </button>
      }
    </div>
    <button class="end" disabled={is_empty} on.click={session.toggle_recital(workshop.tune)}>
      if not session.is_performing {
        <Icon name={icons.play}/>"Play it"
      } else {
        <Icon name={icons.square}/>"Stop it"
      }
    </button>
    <button disabled={is_empty} on.click={workshop.remove_note()}>"Remove a note"</button>
    <button disabled={is_empty} on.click={workshop.replace_tune([])}>"Clear"</button>
  </div>
}

view Order() {
  <form class="order" on.submit={workshop.pin_drum(@level)}>
    <label>
      "Title"
      <input
        maxlength={longest_title}
        placeholder={usual_title}
        value={workshop.title}
        on.input={workshop.set_title(value)}
      />
    </label>
    <label>
      "Machine"
      <select value={edit @level}>
        for choice in Level.all { <option value={choice.name}>{choice.label}</option> }
      </select>
    </label>
    <button class="primary" disabled={workshop.tune.size < fewest_notes}>"Pin the drum"</button>
  </form>
}
