.frame { display: grid; grid-template-columns: repeat(11, minmax(0, 1fr)); row-gap: 10px; padding: 8px 4px 12px; }

/* There's always room for three levers, so that adding one doesn't move the turns. */
.column {
  display: grid;
  grid-template-rows: 24px repeat(3, 30px);
  justify-items: center;
  gap: 7px;
  background: linear-gradient(var(--wire), var(--wire)) top / 2px 32px no-repeat;
}

.cap { width: 24px; font: 700 14px / 1 var(--font-sans); }

.column button {
  display: grid;
  place-items: center;
  width: 84%;
  min-width: 0;
  height: 30px;
  min-height: 0;
  padding: 0;
  border-radius: 7px 7px 15px 15px;
  font: 700 16px / 1 var(--font-sans);
  cursor: pointer;
  touch-action: manipulation;
}

.column button:focus-visible { outline: 2px solid #fff; outline-offset: 2px; }

.socket { border: 1px dashed #a67f45; color: #d9c6a5; }
.socket:hover { background: #ffffff12; }

.lever { --thickness: 3px; --cast: 0 5px 6px; border: 0; }
.lever[aria-pressed="true"] { background: var(--bell); box-shadow: 0 0 0 2px #fff, 0 0 14px 2px var(--bell); }

.turns { display: grid; grid-template-columns: repeat(9, minmax(0, 1fr)); gap: 3px; }
.turns button { min-width: 0; padding: 0; font-weight: 700; }
.turns [aria-pressed="true"] { background: var(--oak); color: var(--ink); }

@media (max-width: 600px) {
  /* This lets the last controls be scrolled clear of a notice. */
  section { padding-bottom: 44px; }
  .frame { grid-template-columns: repeat(6, minmax(0, 1fr)); }
}
