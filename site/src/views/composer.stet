// The workshop's dialog, in which a tune is tapped out on the bells.
import icons { Icon }
import ../bell { Bell }
import ../draft { fewest_notes }
import ../links { longest_title, usual_title }
import ../notation { most_notes }
import ../pinsmith { Level }
import ../puzzle { Length }
import ../session
import ../wording
import ../workshop/choice
import ../workshop/editing
import ../workshop/finishing
import ../workshop/offers
import ../workshop/reporting
import ../workshop/saved_draft
import ../workshop/workshop
import ./belfry { HangingBell }
import ./bench { Bench }
import ./draft_tune { DraftTune, NoteTools }
import ./mute { MuteButton }
import ./panel { Panel }
import ./pressable { Pressable }

const lengths: List<Length> = [1, 2, 3, 4, 6, 8]

var new_length: Length = 2
var level = Level.tricky

pub view Composer() {
  <Panel title="Workshop" class="workshop" on.close={workshop.close()}>
    view tools() { <MuteButton/> }
    <div class="scroller">
      <fieldset disabled={finishing.pin_drum.running} aria-label="Your draft">
        <div class="opening">
          <p>
            "Tap out a tune on the bells, and choose any note to change it. Then have the pinsmith pin a drum for it, or make the machine by hand."
          </p>
          <button on.click={offers.start_from(session.song)}>
            <Icon name={icons.copy_plus}/><span>"Start from {session.song.title}"</span>
          </button>
        </div>
        <Bells/>
        <Tools/>
        <TuneBox/>
        <Order/>
        if finishing.pin_drum.running {
          <progress
            class.above-report={reporting.is_shown}
            aria-label="Pinning the drum"
            max={finishing.batches}
            value={finishing.batches_done}
          ></progress>
        }
        <Bench/>
      </fieldset>
    </div>
  </Panel>
}

view TuneBox() {
  <div class="draft">
    <div class="caption">
      <small role="status">
        if choice.note is some(place) {
          "Note {place + 1} of {saved_draft.tune.size}: pick its bell or its length above."
        } else {
          {count_notes(saved_draft.tune.size)}
        }
      </small>
      <NoteTools new_length={@new_length}/>
    </div>
    if not saved_draft.tune.is_empty() { <DraftTune/> }
  </div>
}

fn count_notes(count: Size) -> Text {
  if count < fewest_notes {
    return "A puzzle needs {(fewest_notes - count).with_noun("more note", "more notes")}."
  }

  if count == most_notes { "{count} notes, which is all that will fit." } else { "{count} notes" }
}

view Bells() {
  is_changing = choice.note is not none

  <div class="bells">
    for bell in Bell.all {
      <Pressable
        class="plain"
        aria-label={
          if is_changing { "Change the note to {bell.spoken}" } else { "Add {bell.spoken}" }
        }
        disabled={saved_draft.tune.size == most_notes and not is_changing}
        on.press={
          if is_changing {
            editing.change_note(:set_bell(bell))
          } else {
            editing.add_note(bell, @new_length)
          }
        }
      >
        <HangingBell bell={bell}/>
      </Pressable>
    }
  </div>
}

view Lengths() {
  chosen = choice.note.map(place => saved_draft.tune[place])

  <div class="lengths">
    <small>"Half beats"</small>
    <div
      class="segmented"
      role="group"
      aria-label={
        if chosen is none { "Length of the next note" } else { "Length of the chosen note" }
      }
    >
      for length in lengths {
        <button
          aria-label={wording.length_name(length)}
          aria-pressed={length == (chosen?.length else @new_length)}
          on.click={
            if chosen is none {
              @new_length = length
            } else {
              editing.change_note(:set_length(length))
            }
          }
        >
          {length}
        </button>
      }
    </div>
  </div>
}

view Tools() {
  is_empty = saved_draft.tune.is_empty()

  <div class="row">
    <Lengths/>
    <button class="end" disabled={is_empty} on.click={session.toggle_recital(saved_draft.tune)}>
      if not session.is_performing {
        <Icon name={icons.play}/>"Play it"
      } else {
        <Icon name={icons.square}/>"Stop it"
      }
    </button>
    <button disabled={is_empty or choice.note is not none} on.click={editing.remove_last_note()}>
      "Remove a note"
    </button>
    <button disabled={is_empty} on.click={offers.clear_tune()}>"Clear"</button>
  </div>
}

view Order() {
  <form class="order" on.submit={finishing.pin_drum(@level)}>
    <label>
      "Title"
      <input
        maxlength={longest_title}
        placeholder={usual_title}
        value={saved_draft.title}
        on.input={saved_draft.set_title(value)}
        // Whoever is making a machine by hand doesn't mean to have another pinned.
        on.keydown.enter={if workshop.is_unfolded { event.prevent_default() }}
      />
    </label>
    <label>
      "Machine"
      <select value={edit @level}>
        for option in Level.all { <option value={option.name}>{option.label}</option> }
      </select>
    </label>
    <button class="primary" disabled={saved_draft.tune.size < fewest_notes}>"Pin the drum"</button>
  </form>
}
