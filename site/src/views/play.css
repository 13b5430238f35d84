main { display: flex; flex: 1; flex-direction: column; gap: 12px; }

.sheet {
  display: grid;
  grid-template-columns: minmax(0, 1fr);
  gap: 12px;
  padding: 12px 20px 10px;
  border: 1px solid #ffffff1c;
  border-radius: 14px;
  background: #12152ee0;
}

header { display: flex; align-items: center; gap: 24px; }
hgroup { flex: 1; min-width: 0; }
h2 { margin: 0; font: 400 min(26px, 2.6vw) / 1.2 var(--font-heading); overflow: hidden; text-overflow: ellipsis; white-space: nowrap; }
hgroup p { margin: 0; color: var(--faint); }

/* A width that followed its label could wrap the tip, and so move Undo. See controls.css. */
.listen { flex: none; width: 7.5em; padding-inline: 0; }

.tally { display: flex; gap: 20px; margin: 0; text-align: center; }
dt { color: var(--faint); font-size: 11px; letter-spacing: 0.1em; text-transform: uppercase; }
dd { margin: 0; color: var(--brass); font: 700 24px / 1.1 var(--font-sans); }

/* The drum takes whatever height the rest of the page leaves in the window. */
.machine { display: flex; flex: 1; gap: 28px; max-height: 422px; }
.drum-case { position: relative; flex: none; width: clamp(250px, min(37%, 100dvh - 310px), 410px); min-height: 258px; }
.drum-case :global(.wheel) { position: absolute; height: 100%; }
.tower { display: flex; flex: 1; flex-direction: column; container-type: inline-size; }

@media (max-height: 740px) {
  main { gap: 8px; }
  .sheet { gap: 8px; padding-block: 8px 6px; }
  h2 { font-size: 21px; }
}

@media (max-width: 760px) {
  main { gap: 4px; }
  .sheet { position: relative; gap: 2px; padding: 6px 10px 2px; }
  h2 { font-size: 17px; }
  hgroup p { font-size: 12.5px; line-height: 1.3; }
  .machine { display: contents; }
  /* The bells get the height that the drum has no use for. */
  .drum-case { flex: 100; align-self: center; width: calc(100% - 116px); min-height: 196px; max-height: min(370px, 100vw - 120px); }
  .tower { flex: 1 0 auto; min-height: min-content; max-height: 190px; }

  /* These move into the empty sky on each side of the drum. */
  .listen, .tally { position: absolute; top: calc(100% + 12px); flex-direction: column; }
  .listen { left: 0; gap: 2px; width: 56px; height: 62px; padding: 0; font-size: 12px; line-height: 1.1; white-space: normal; }
  .tally { right: 0; gap: 8px; }
  dt { font-size: 10px; }
  dd { font-size: 21px; }
}
