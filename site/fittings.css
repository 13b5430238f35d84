/* What the game and the workshop both draw. Each view's own sheet gives the sizes and the states. */

:root {
  --beam: #6b4526;
  --oak-edge: #6f4a22;
  --stave-line: #ffffff14;
  --gold: radial-gradient(circle at 35% 30%, #fff3c4, #dba02c);
}

.oak-frame {
  border-top: 6px solid var(--beam);
  border-radius: 0 0 10px 10px;
  background: repeating-linear-gradient(1deg, #0000 0 9px, #00000018 9px 11px), linear-gradient(#3f2716, #28180e);
  box-shadow: inset 0 6px 10px #0008;
}

/* It needs a --thickness, and the offsets and blur of the shadow that it casts, as --cast. */
.oak-lever {
  background: linear-gradient(#f0cf9a, var(--oak) 45%, #b9884c);
  box-shadow: 0 var(--thickness) 0 var(--oak-edge), var(--cast) #0009, inset 0 1px 0 #fff8;
  color: var(--ink);
}

/* A cap shows which --bell a lever rings. */
.cap {
  display: grid;
  place-items: center;
  border-radius: 50%;
  background: var(--bell);
  box-shadow: 0 0 0 1.5px #4a2f14;
  color: var(--ink);
}

/* A note, --bead across. It stands above the --foot of its place, by --height times the --rise. */
.bead {
  position: absolute;
  bottom: calc(var(--foot) + var(--height) * var(--rise));
  left: 50%;
  translate: -50%;
  display: grid;
  place-items: center;
  width: var(--bead);
  height: var(--bead);
  border: 2px solid var(--bell);
  border-radius: 50%;
  background: var(--night);
  color: var(--bell);
  font: 700 1em / 1 var(--font-sans);
  transition: background 0.15s, box-shadow 0.15s;
}

[aria-current] .bead { box-shadow: 0 0 0 2px #fff, 0 0 14px 3px var(--bell); }

/* The game's medal, and the lamp on the workshop's report. Both turn --gold. */
.medal, .lamp {
  display: grid;
  place-items: center;
  width: 34px;
  height: 34px;
  border-radius: 50%;
  color: var(--ink);
  font-size: 18px;
}
