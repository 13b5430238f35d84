.frame {
  display: grid;
  grid-template-columns: repeat(11, minmax(0, 1fr));
  row-gap: 10px;
  padding: 8px 4px 12px;
  border-top: 6px solid #6b4526;
  border-radius: 0 0 10px 10px;
  background: repeating-linear-gradient(1deg, #0000 0 9px, #00000018 9px 11px), linear-gradient(#3f2716, #28180e);
  box-shadow: inset 0 6px 10px #0008;
}

/* There's always room for three levers, so that adding one doesn't move the turns. */
.column {
  display: grid;
  grid-template-rows: 24px repeat(3, 30px);
  justify-items: center;
  gap: 7px;
  background: linear-gradient(var(--wire), var(--wire)) top / 2px 32px no-repeat;
}

.cap {
  display: grid;
  place-items: center;
  width: 24px;
  border-radius: 50%;
  background: var(--bell);
  box-shadow: 0 0 0 1.5px #4a2f14;
  color: var(--ink);
  font: 700 14px / 1 var(--font-sans);
}

.column button {
  display: grid;
  place-items: center;
  width: 84%;
  min-width: 0;
  height: 30px;
  min-height: 0;
  padding: 0;
  border: 1px dashed #a67f45;
  border-radius: 7px 7px 15px 15px;
  color: #d9c6a5;
  font: 700 16px / 1 var(--font-sans);
  cursor: pointer;
  touch-action: manipulation;
}

.column button:hover { background: #ffffff12; }
.column button:focus-visible { outline: 2px solid #fff; outline-offset: 2px; }

.column button.lever {
  border: 0;
  background: linear-gradient(#f0cf9a, var(--oak) 45%, #b9884c);
  box-shadow: 0 3px 0 #6f4a22, 0 5px 6px #0009, inset 0 1px 0 #fff8;
  color: var(--ink);
}

.column button.lever[aria-pressed="true"] { background: var(--bell); box-shadow: 0 0 0 2px #fff, 0 0 14px 2px var(--bell); }

.turns { display: grid; grid-template-columns: repeat(9, minmax(0, 1fr)); gap: 3px; }
.turns button { min-width: 0; padding: 0; font-weight: 700; }
.turns [aria-pressed="true"] { background: var(--oak); color: var(--ink); }

@media (max-width: 600px) {
  /* This lets the last controls be scrolled clear of a notice. */
  section { padding-bottom: 44px; }
  .frame { grid-template-columns: repeat(6, minmax(0, 1fr)); }
}
