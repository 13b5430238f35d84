// The draft's drum, unrolled so that any notch can be chosen and changed.
import icons { Icon }
import ../bell { Bell }
import ../workshop/choice
import ../workshop/editing
import ../workshop/saved_draft
import ./rack { Rack }
import ./wheel { Wheel }

pub view DraftDrum() {
  notches = saved_draft.machine.drum.notches

  <div class="draft-drum">
    <div class="end-view" aria-hidden="true">
      <Wheel drum={saved_draft.machine.drum} passed={0} previewed_turn={0}/>
    </div>
    <section class="part" aria-label="The drum">
      <header>
        <hgroup><h4>"The drum"</h4><p>"Notch 1 passes the reader first."</p></hgroup>
        <button
          disabled={not editing.allows(:add_notch)}
          on.click={editing.change_machine(:add_notch)}
        >
          <Icon name={icons.plus}/>"Add a notch"
        </button>
      </header>
      <Rack id="notches" class="track" aria-label="Notches">
        for index, pin in notches key index { <NotchButton index={index} pin={pin}/> }
      </Rack>
      <Pins/>
      <NotchTools/>
    </section>
  </div>
}

view NotchButton(index: Size, pin: Bell?) {
  <button
    class="plain notch"
    tabindex={if index == (choice.notch else 0) { 0 } else { -1 }}
    aria-label="Notch {index + 1}: {pin?.spoken else "bare"}"
    aria-pressed={choice.notch == index}
    on.click={
      choice.toggle(:notch(index))
      Window.scroll_into_view("pins")
    }
  >
    <Pin pin={pin}/>
    <small>{index + 1}</small>
  </button>
}

view Pin(pin: Bell?) {
  if pin is some(bell) {
    <span class="pin" style.--bell={bell.color}>{bell.mark}</span>
  } else {
    <span class="pin bare"></span>
  }
}

view Pins() {
  <div id="pins" class="pins" role="group" aria-label="The chosen notch's pin">
    for bell in Bell.all {
      <PinButton pin={bell} label="Set the notch to {bell.spoken}"/>
    }
    <PinButton pin={none} label="Leave the notch bare"/>
  </div>
}

view PinButton(pin: Bell?, label: Str) {
  <button
    class="plain"
    title={label}
    aria-label={label}
    aria-pressed={choice.notch is some(index) and saved_draft.machine.drum.notches[index] == pin}
    disabled={choice.notch is none}
    on.click={if choice.notch is some(index) { editing.change_machine(:set_pin(index, pin)) }}
  >
    <Pin pin={pin}/>
  </button>
}

view NotchTools() {
  chosen = choice.notch

  fn remove() {
    index = choice.notch else return
    editing.change_machine(:remove_notch(index))
    await rack.focus("notches", index)
  }

  <div class="caption">
    <small>
      if chosen is some(index) {
        "Notch {index + 1}: pick its pin above."
      } else {
        "Choose a notch to change it."
      }
    </small>
    <div class="tools">
      <button
        aria-label="Insert a notch before it"
        disabled={not (chosen is some(index) and editing.allows(:put_notch_before(index)))}
        on.click={if chosen is some(index) { editing.change_machine(:put_notch_before(index)) }}
      >
        <Icon name={icons.between_vertical_start}/>"Insert before"
      </button>
      <button
        aria-label="Remove the notch"
        disabled={not (chosen is some(index) and editing.allows(:remove_notch(index)))}
        on.click={await remove()}
      >
        <Icon name={icons.trash_2}/>"Remove"
      </button>
    </div>
  </div>
}
