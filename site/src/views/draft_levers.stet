// The draft's levers, in a column for each bell, where any can be added, changed or removed.
import icons { Icon }
import ../bell { Bell }
import ../drum { Lever, longest_turn }
import ../notation { most_levers_for_a_bell }
import ../workshop/choice
import ../workshop/editing
import ../workshop/saved_draft
import ./rack { Rack }

pub view DraftLevers() {
  <section class="part" aria-label="The levers">
    <header>
      <hgroup><h4>"The levers"</h4><p>"A bell has up to three, no two alike."</p></hgroup>
    </header>
    <Rack id="levers" class="oak-frame frame" aria-label="Your levers">
      for bell in Bell.all { <Column bell={bell}/> }
    </Rack>
    <Turns/>
    <LeverTools/>
  </section>
}

// A bell's levers, and then a socket for another if there's room.
fn places_of(bell: Bell) -> List<Lever?> {
  levers = saved_draft.puzzle.levers_of(bell)
  List.filled_by(min(levers.size + 1, most_levers_for_a_bell), row => levers.get(row))
}

fn press(bell: Bell, place: Lever?) {
  match place {
    some(lever) => choice.toggle(:lever(lever))
    none => editing.change_machine(:add_lever(bell))
  }

  Window.scroll_into_view("turns")
}

view Column(bell: Bell) {
  <div class="column" style.--bell={bell.color}>
    <span class="cap" aria-hidden="true">{bell.mark}</span>
    for row, place in places_of(bell) key row {
      is_chosen = place is not none and place == choice.lever
      is_first = bell == Bell.all[0] and row == 0

      // A socket and its lever are one button, which so keeps the focus as a lever is added.
      <button
        class={if place is none { "plain socket" } else { "plain oak-lever lever" }}
        tabindex={if is_chosen or (is_first and choice.lever is none) { 0 } else { -1 }}
        aria-label={
          if place is some(lever) {
            "Lever {bell.spoken} +{lever.turn}"
          } else {
            "Add a lever to {bell.spoken}"
          }
        }
        aria-pressed={if place is not none { is_chosen }}
        on.click={press(bell, place)}
      >
        if place is some(lever) { "+{lever.turn}" } else { <Icon name={icons.plus}/> }
      </button>
    }
  </div>
}

view Turns() {
  chosen = choice.lever

  <div id="turns" class="turns" role="group" aria-label="The chosen lever's turn">
    for turn in 1..=longest_turn {
      <button
        aria-label="Turn {turn.with_noun("notch", "notches")}"
        aria-pressed={chosen?.turn == turn}
        disabled={not (chosen is some(lever) and editing.allows(:set_turn(lever, turn)))}
        on.click={if chosen is some(lever) { editing.change_machine(:set_turn(lever, turn)) }}
      >
        "+{turn}"
      </button>
    }
  </div>
}

view LeverTools() {
  fn remove() {
    lever = choice.lever else return
    index = Bell.all.flat_map(places_of).find(lever) else return
    editing.change_machine(:remove_lever(lever))
    await rack.focus("levers", index)
  }

  <div class="caption">
    <small>
      if choice.lever is some(lever) {
        "Lever {lever.bell.spoken} +{lever.turn}: pick its turn above."
      } else {
        "Add a lever, or choose one."
      }
    </small>
    <div class="tools">
      <button
        aria-label="Remove the lever"
        disabled={choice.lever is none}
        on.click={await remove()}
      >
        <Icon name={icons.trash_2}/>"Remove"
      </button>
    </div>
  </div>
}
