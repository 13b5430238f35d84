// The game's tune, as a row of beads that rise and fall with its pitch and fill in as they ring.
import ../score { Place }

// `current` is the place to point at.
pub view GameTune(places: [Place], current: Size?, ...ol) {
  // The place after the tune's end has no note, and lies at the bottom.
  heights = score.heights(places.filter_map(place => place.wanted)) + [0.0]

  <ol
    class="tune"
    class.long={places.size > 18}
    style.--places={places.size}
    aria-label="The tune"
    ...
  >
    for i, place in places key i {
      <Slot place={place} height={heights[i]} is_current={current == i}/>
    }
  </ol>
}

view Slot(place: Place, height: F64, is_current: Bool) {
  <li
    class.rung={place.sounded is not none}
    class.wrong={place.is_wrong()}
    aria-current={if is_current { "step" }}
    style.--height={height}
  >
    if place.wanted is some(bell) {
      <span class="bead" style.--bell={bell.color}>{bell.mark}</span>
    } else {
      <span class="double-bar"></span>
    }
    if place.sounded is some(sounded) {
      if place.is_wrong() {
        <small class="stray">{sounded.bell.mark}</small>
      } else if sounded.strike is some(number) {
        <small class="struck">{number}</small>
      }
    } else if place.foreseen is some(bell) {
      <small class="foreseen" class.clash={place.wanted != bell}>{bell.mark}</small>
    }
  </li>
}
