// The bells, each in its own arch above its levers.
import ../bell { Bell }
import ../ringing

pub view Belfry(bells: [Bell]) {
  <div class="belfry" aria-hidden="true">
    <div class="roof"></div>
    <div class="arcade">
      for bell in bells {
        <div class="bay"><div class="arch"><HangingBell bell={bell}/></div></div>
      }
    </div>
  </div>
}

pub view HangingBell(bell: Bell) {
  // A bell doesn't swing for a stroke that came before it was drawn.
  var earlier_strokes = ringing.strokes.get(bell) else 0

  strokes = ringing.strokes.get(bell) else 0
  size = 0.92 - F64(bell.semitones) * 0.02

  <svg
    key={strokes}
    class="bell"
    class.swinging={strokes > @earlier_strokes}
    viewBox="-55 0 110 124"
    style.--bell={bell.color}
  >
    <g transform="scale({size})">
      <circle class="wave" cy="66" r="46"/>
      <circle class="clapper" cy="106" r="7"/>
      <g class="casting">
        <path class="crown" d="M0 0 V10 M-8 26 C-14 6 14 6 8 26"/>
        <path
          class="body"
          d="M0 22 C-16 22 -23 26 -24 40 C-25 68 -30 82 -43 96 Q-46 101 -42 102 Q0 108 42 102 Q46 101 43 96 C30 82 25 68 24 40 C23 26 16 22 0 22Z"
        />
        <path
          class="bands"
          d="M-23 36 Q0 40 23 36 M-24 41 Q0 45 24 41 M-37 89 Q0 95 37 89 M-41 94 Q0 100 41 94"
        />
        <circle class="medallion" cy="66" r="19"/>
        <text y="66">{bell.mark}</text>
      </g>
    </g>
  </svg>
}

// Every bell on the page is painted with this, so it's drawn once.
pub view BronzePaint() {
  <svg class="paint" aria-hidden="true">
    <linearGradient id="bronze">
      <stop offset="0.05" stop-color="#4d2c12"/>
      <stop offset="0.27" stop-color="#b97f38"/>
      <stop offset="0.37" stop-color="#f7dc9c"/>
      <stop offset="0.52" stop-color="#bd8339"/>
      <stop offset="0.85" stop-color="#4a2a12"/>
    </linearGradient>
  </svg>
}
