main { display: grid; grid-template-columns: minmax(0, 1fr); gap: 12px; }

.sheet {
  display: grid;
  gap: 12px;
  padding: 12px 20px 10px;
  border: 1px solid #ffffff1c;
  border-radius: 14px;
  background: #12152ee0;
}

header { display: flex; align-items: center; gap: 24px; }
hgroup { flex: 1; min-width: 0; }
h2 { margin: 0; font: 400 26px / 1.2 var(--font-heading); overflow-wrap: anywhere; }
hgroup p { margin: 0; color: var(--faint); }

.listen { flex: none; min-width: 7.5em; }

.tally { display: flex; gap: 20px; margin: 0; text-align: center; }
dt { color: var(--faint); font-size: 11px; letter-spacing: 0.1em; text-transform: uppercase; }
dd { margin: 0; color: var(--brass); font: 700 24px / 1.1 var(--font-sans); }

.machine { display: flex; align-items: center; justify-content: center; gap: 28px; }
.drum-case { flex: none; width: clamp(250px, min(37%, 100dvh - 310px), 410px); }
.tower { display: flex; flex: 1; flex-direction: column; align-self: stretch; container-type: inline-size; }

@media (max-height: 740px) {
  main { gap: 8px; }
  .sheet { gap: 8px; padding-block: 8px 6px; }
  h2 { font-size: 21px; }
}

@media (max-width: 760px) {
  main { gap: 6px; }
  .sheet { position: relative; gap: 8px; padding: 8px 10px 4px; }
  h2 { font-size: 19px; }
  hgroup p { font-size: 12.5px; line-height: 1.3; }
  .machine { flex-direction: column; gap: 4px; }
  .drum-case { --others: 500px; width: min(clamp(210px, 100dvh - var(--others), 360px), 100vw - 110px); }
  .drum-case.crowded { --others: 570px; }
  .tower { flex: none; width: 100%; }

  /* These move into the empty sky on each side of the drum. */
  .listen, .tally { position: absolute; top: calc(100% + 12px); flex-direction: column; }
  .listen { left: 0; gap: 2px; width: 56px; min-width: 0; height: 62px; padding: 0; font-size: 12px; line-height: 1.1; white-space: normal; }
  .tally { right: 0; gap: 8px; }
  dt { font-size: 10px; }
  dd { font-size: 21px; }
}
