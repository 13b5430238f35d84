// The one note, notch or lever of the draft that's chosen to be changed.
import ../drum { Lever }

pub type Choice = note(place: Size) | notch(index: Size) | lever(Lever)

var chosen: Choice? = none

pub live note = if @chosen is some(:note(place)) { some(place) } else { none }
pub live notch = if @chosen is some(:notch(index)) { some(index) } else { none }
pub live lever = if @chosen is some(:lever(lever)) { some(lever) } else { none }

pub fn set(choice: Choice?) { @chosen = choice }

pub fn clear() { @chosen = none }

// Pressing what's already chosen clears the choice.
pub fn toggle(choice: Choice) {
  @chosen = if @chosen == choice { none } else { some(choice) }
}
