// The drum, seen from its end. The reader is at the top, and the notches that come next lie
// clockwise from it, beside a fixed dial that counts them.
import math { tau }
import ../bell { Bell }
import ../drum { Drum, longest_turn }

const pin_orbit = 152.0
const dial_orbit = 112.0

// `passed` counts every notch that has passed the reader, so that the drum never seems to jump
// back.
pub view Wheel(drum: Drum, passed: Size, previewed_turn: Size) {
  count = drum.notches.size
  degrees = 360.0 * F64(passed) / F64(count)

  <svg class="wheel" viewBox="-200 -214 400 412" role="img" aria-label={describe(drum, passed)}>
    <Metals/>
    <g class="turning rim" style.rotate="{-degrees}deg">
      <Brasswork/>
      for i, pin in drum.notches key i {
        (x, y) = notch_center(i, count, pin_orbit)
        <g transform="translate({x} {y})">
          <g class="turning" style.rotate="{degrees}deg"><Notch pin={pin} count={count}/></g>
        </g>
      }
    </g>
    <Dial count={count} previewed_turn={previewed_turn}/>
    <Reader key={passed}/>
  </svg>
}

fn describe(drum: Drum, passed: Size) -> Text {
  coming = List.filled_by(drum.notches.size, i => drum.notches[drum.position_after(passed, i)])
  "The drum, from the reader on: {coming.map(pin => pin?.spoken else "bare").join(", ")}"
}

// The reader rests halfway between two notches.
fn notch_center(index: Int, count: Int, radius: F64) -> (F64, F64) {
  angle = tau * (F64(index) + 0.5) / F64(count)
  (radius * angle.sin(), -radius * angle.cos())
}

view Metals() {
  <defs>
    <linearGradient id="brass" gradientUnits="userSpaceOnUse" x1="-190" y1="-190" x2="190" y2="190">
      <stop offset="0" stop-color="#f6dc9a"/>
      <stop offset="0.35" stop-color="#b98a3c"/>
      <stop offset="0.6" stop-color="#e3bb69"/>
      <stop offset="1" stop-color="#7c5623"/>
    </linearGradient>
  </defs>
}

view Brasswork() {
  <circle class="teeth" r="186" pathLength="144"/>
  <circle class="brass" r="183"/>
  <circle class="track" r="176"/>
  <circle class="brass" r="129"/>
  <circle class="hollow" r="125"/>
  for spoke in 0..6 {
    <g transform="rotate({spoke * 60})">
      <path class="brass" d="M-9 0 L-4 -100 H4 L9 0 Z"/>
      <circle class="tracery" cx="70" r="26"/>
    </g>
  }
  <circle class="brass" r="28"/>
  <rect class="track" x="-9" y="-9" width="18" height="18" rx="2"/>
}

view Notch(pin: Bell?, count: Int) {
  radius = min(20.0, 440.0 / F64(count))

  if pin is some(bell) {
    <circle class="pin" r={radius} fill={bell.color}/>
    <text class="pin-mark" font-size={min(24.0, radius * 1.45)}>{bell.mark}</text>
  } else {
    <circle class="bare" r="6"/>
  }
}

view Dial(count: Int, previewed_turn: Size) {
  <circle class="dial" r={dial_orbit}/>
  <circle class="tracery" r="98"/>
  <circle
    class="sweep"
    r="138"
    pathLength={count}
    stroke-dasharray="{previewed_turn} {count}"
    transform="rotate(-90)"
  />
  for i in 0..min(count, longest_turn) {
    (x, y) = notch_center(i, count, dial_orbit)
    <text class="dial-number" class.swept={i < previewed_turn} x={x} y={y}>{i + 1}</text>
  }
}

view Reader() {
  <path class="reader" d="M-9 -196 H9 L2 -134 Q0 -128 -2 -134 Z"/>
  <rect class="plate" x="-40" y="-212" width="80" height="21" rx="5"/>
  <text class="plate-mark" y="-201">"READER"</text>
}
