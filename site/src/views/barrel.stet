// The draft's drum, unrolled so that any notch can be chosen and changed.
import icons { Icon }
import ../bell { Bell }
import ../workshop
import ./rack { Rack }
import ./wheel { Wheel }

pub view Barrel() {
  notches = workshop.machine.drum.notches

  <div class="barrel">
    <div class="end-view" aria-hidden="true">
      <Wheel drum={workshop.machine.drum} passed={0} previewed_turn={0}/>
    </div>
    <section class="part" aria-label="The drum">
      <header>
        <hgroup><h4>"The drum"</h4><p>"Notch 1 passes the reader first."</p></hgroup>
        <button
          disabled={not workshop.allows(:add_notch)}
          on.click={workshop.change_machine(:add_notch)}
        >
          <Icon name={icons.plus}/>"Add a notch"
        </button>
      </header>
      <Rack id="notches" class="track" aria-label="Notches">
        for index, pin in notches key index { <NotchButton index={index} pin={pin}/> }
      </Rack>
      <Pins/>
      <NotchTools/>
    </section>
  </div>
}

view NotchButton(index: Size, pin: Bell?) {
  <button
    class="plain notch"
    tabindex={if index == (workshop.chosen_notch else 0) { 0 } else { -1 }}
    aria-label="Notch {index + 1}: {pin?.spoken else "bare"}"
    aria-pressed={workshop.chosen_notch == index}
    on.click={
      workshop.choose(:notch(index))
      Window.scroll_into_view("pins")
    }
  >
    <Pin pin={pin}/>
    <small>{index + 1}</small>
  </button>
}

view Pin(pin: Bell?) {
  if pin is some(bell) {
    <span class="pin" style.--bell={bell.color}>{bell.mark}</span>
  } else {
    <span class="pin bare"></span>
  }
}

view Pins() {
  <div id="pins" class="pins" role="group" aria-label="The chosen notch's pin">
    for bell in Bell.all {
      <PinButton pin={bell} label="Set the notch to {bell.spoken}"/>
    }
    <PinButton pin={none} label="Leave the notch bare"/>
  </div>
}

view PinButton(pin: Bell?, label: Str) {
  <button
    class="plain"
    title={label}
    aria-label={label}
    aria-pressed={
      workshop.chosen_notch is some(index) and workshop.machine.drum.notches[index] == pin
    }
    disabled={workshop.chosen_notch is none}
    on.click={
      if workshop.chosen_notch is some(index) { workshop.change_machine(:set_pin(index, pin)) }
    }
  >
    <Pin pin={pin}/>
  </button>
}

view NotchTools() {
  chosen = workshop.chosen_notch

  fn remove() {
    index = workshop.chosen_notch else return
    workshop.change_machine(:remove_notch(index))
    await rack.focus("notches", index)
  }

  <div class="caption">
    <small>
      if chosen is some(index) {
        "Notch {index + 1}: pick its pin above."
      } else {
        "Choose a notch to change it."
      }
    </small>
    <div class="tools">
      <button
        aria-label="Insert a notch before it"
        disabled={not (chosen is some(index) and workshop.allows(:put_notch_before(index)))}
        on.click={if chosen is some(index) { workshop.change_machine(:put_notch_before(index)) }}
      >
        <Icon name={icons.between_vertical_start}/>"Insert before"
      </button>
      <button
        aria-label="Remove the notch"
        disabled={not (chosen is some(index) and workshop.allows(:remove_notch(index)))}
        on.click={await remove()}
      >
        <Icon name={icons.trash_2}/>"Remove"
      </button>
    </div>
  </div>
}
