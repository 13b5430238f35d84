/* Only what's under the heading scrolls, so that Mute and Close are always in view. */
.workshop { --edge: 24px; --drop: min(3vh, 2vw); display: flex; width: min(960px, 100vw - 16px); padding: 0; overflow: hidden; }
.workshop > :global(.panel) { flex: 1; grid-template-rows: auto minmax(0, 1fr); gap: 0; min-width: 0; }
.workshop > :global(.panel > header) { padding: 12px 14px 8px var(--edge); }

/* The scroll padding keeps whatever has the focus clear of the report. */
.scroller { overflow: hidden auto; overscroll-behavior: contain; padding-inline: var(--edge); scroll-padding-block: 76px; scrollbar-width: thin; scrollbar-color: var(--wire) transparent; }

p { margin: 0; color: var(--faint); }
progress { position: sticky; bottom: 6px; z-index: 3; width: 100%; }
progress.above-report { bottom: 72px; }
fieldset { display: grid; grid-template-columns: minmax(0, 1fr); gap: 14px; min-width: 0; margin: 0; padding: 4px 0 14px; border: 0; }

.opening { display: flex; flex-wrap: wrap; align-items: center; justify-content: space-between; gap: 8px 16px; }
.opening p { flex: 1 1 20rem; }
.opening button { max-width: 100%; }
.opening span { overflow: hidden; text-overflow: ellipsis; white-space: nowrap; }

.draft {
  display: grid;
  align-content: start;
  gap: 6px;
  min-height: 134px;
  padding: 12px;
  border-radius: 10px;
  background: var(--night);
}

.lengths { display: flex; align-items: center; gap: 10px; }
.lengths button { min-width: 34px; }
small { color: var(--faint); }

.bells { display: grid; grid-template-columns: repeat(11, 1fr); }
.bells button { min-width: 0; padding: 0; border-top: 6px solid var(--beam); border-radius: 0; touch-action: manipulation; }
.bells button:hover { background: #ffffff12; }

.order { display: grid; grid-template-columns: 2fr 1fr auto; align-items: end; gap: 10px; max-width: none; }
.order button { align-self: end; }

@media (max-width: 760px) {
  .workshop { --edge: 10px; }
  .workshop > :global(.panel > header) { padding: 6px 4px 2px 12px; }
  fieldset { gap: 10px; }
  .opening p { font-size: 13px; }
  .draft { padding: 8px 6px; }
  .scroller :global(button:not(.plain)) { height: 34px; min-height: 0; font-size: 14px; }
  .row { --gap: 6px; }
  .row > button { flex: auto; }
  .lengths { width: 100%; }
  .lengths .segmented, .lengths button { flex: 1; }
  .bells { grid-template-columns: repeat(6, 1fr); }
  .bells button { height: auto; }
  .bells :global(svg) { max-height: 52px; }
  .order { grid-template-columns: 3fr 2fr; }
  .order button { grid-column: 1 / -1; justify-self: stretch; }
}

/* This leaves room for Pin the drum under a short tune, even with a touch screen's larger fields. */
@media (max-width: 760px) and (max-height: 700px) {
  fieldset { gap: 8px; padding-top: 0; }
  .bells :global(svg) { max-height: 44px; }
  .order { row-gap: 6px; }
}
