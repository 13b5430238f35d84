.stave {
  --bead: 26px;
  --rise: 22px;
  --foot: 20px;
  --lines: calc(var(--bead) + var(--rise) + 4px);
  --row: calc(var(--lines) + var(--foot));
  display: grid;
  grid-template-columns: repeat(auto-fill, minmax(31px, 1fr));
  /* The lines of a stave, which the first layer hides behind each row's lengths. */
  background: linear-gradient(#0000 var(--lines), var(--night) 0), repeating-linear-gradient(var(--stave-line) 0 1px, #0000 1px calc(var(--lines) / 4.1));
  background-size: 100% var(--row);
}

.note {
  position: relative;
  height: var(--row);
  min-width: 0;
  padding: 0;
  border-radius: 8px;
  cursor: pointer;
  touch-action: manipulation;
}

.note:hover { background-color: #ffffff12; }
.note:focus-visible { z-index: 1; outline: 2px solid #fff; outline-offset: 0; }
.note[aria-pressed="true"] { background-color: #f0c67426; box-shadow: inset 0 0 0 1px var(--brass); }

.bead { font-size: 14px; }
[aria-pressed="true"] .bead { background: var(--bell); color: var(--ink); }

.marked { background-color: #d9364a33; }
.marked .bead::after {
  content: "×" / "";
  position: absolute;
  top: -8px;
  right: -5px;
  width: 14px;
  border-radius: 50%;
  background: var(--alarm);
  color: #fff;
  font-size: 12px;
  line-height: 14px;
  text-align: center;
}

/* The rule under the number is as long as the note. */
.length {
  position: absolute;
  bottom: 3px;
  left: 50%;
  translate: -50%;
  width: 100%;
  padding-bottom: 3px;
  background: linear-gradient(var(--bell), var(--bell)) bottom / calc(var(--length) * 3px) 2px no-repeat;
  color: var(--faint);
  font: 600 11px / 12px var(--font-sans);
  text-align: center;
}

@media (max-width: 760px) {
  .stave { --rise: 6px; --foot: 18px; grid-template-columns: repeat(auto-fill, minmax(29px, 1fr)); }
}
