.draft-drum { display: grid; grid-template-columns: 210px minmax(0, 1fr); align-items: start; gap: 20px; }

.track {
  display: grid;
  grid-template-columns: repeat(16, minmax(0, 1fr));
  row-gap: 2px;
  padding: 5px 4px;
  border: solid;
  border-width: 6px 0;
  border-image: linear-gradient(100deg, #f6dc9a, #b98a3c 35%, #e3bb69 60%, #7c5623) 1;
  background: #33200f;
  box-shadow: inset 0 4px 8px #0008;
}

.notch, .pins button {
  display: grid;
  place-items: center;
  align-content: center;
  gap: 1px;
  min-width: 0;
  height: 48px;
  padding: 0;
  border-radius: 8px;
  cursor: pointer;
  touch-action: manipulation;
}

.notch small { color: #d9c6a5; font-size: 10px; line-height: 12px; }
.notch:hover, .pins button:enabled:hover { background: #ffffff12; }
.notch:focus-visible, .pins button:focus-visible { z-index: 1; outline: 2px solid #fff; outline-offset: 0; }
.notch[aria-pressed="true"], .pins [aria-pressed="true"] { background: #f0c67433; box-shadow: inset 0 0 0 1px var(--brass); }

.pin {
  display: grid;
  place-items: center;
  width: 26px;
  height: 26px;
  border-radius: 50%;
  background: var(--bell);
  box-shadow: 0 0 0 1.5px #000a;
  color: var(--ink);
  font: 700 15px / 1 var(--font-sans);
}

.pin.bare { background: radial-gradient(circle, #0e0803 4px, #a67f45 4.5px 6px, #0000 6.5px); box-shadow: none; }

.pins { display: grid; grid-template-columns: repeat(12, minmax(0, 1fr)); padding: 3px; border-radius: 10px; background: var(--night); }
.pins button { height: 38px; }
.pins button:disabled { opacity: 0.35; cursor: default; }
.pins .bare { box-shadow: 0 0 0 1px #a67f4588; }

@media (max-width: 860px) {
  .draft-drum { display: block; }
  .end-view { display: none; }
}

@media (max-width: 600px) {
  .track { grid-template-columns: repeat(8, minmax(0, 1fr)); }
  .notch { height: 44px; }
  .pins { grid-template-columns: repeat(6, minmax(0, 1fr)); }
}
