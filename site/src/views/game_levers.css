.keyboard { display: flex; padding: 14px var(--pier) 18px; }

.column {
  display: flex;
  flex: 1 1 0;
  flex-direction: column;
  align-items: center;
  gap: 12px;
  min-width: 0;
  /* The wire that runs up to the bell. */
  background: linear-gradient(var(--wire), var(--wire)) top / 2px 90% no-repeat;
}

.baton {
  --thickness: 5px;
  --cast: 0 8px 8px;
  position: relative;
  display: flex;
  align-items: center;
  justify-content: center;
  gap: 4%;
  width: min(90%, 104px);
  min-width: 0;
  height: 44px;
  padding: 0;
  border-radius: 9px 9px 20px 20px;
  font: 700 19px / 1 var(--font-sans);
  cursor: pointer;
  touch-action: manipulation;
  user-select: none;
  transition: translate 0.08s, box-shadow 0.08s, filter 0.2s;
}

.baton:active, .baton.down { translate: 0 4px; box-shadow: 0 1px 0 var(--oak-edge), 0 2px 3px #0009; }
/* This fills the place that a pressed lever sinks from, so that it stays under the pointer. */
.baton:active::before { content: ""; position: absolute; inset: -4px 0 50%; }
.baton:focus-visible { outline: 3px solid #fff; outline-offset: 2px; }
.baton[aria-disabled="true"] { opacity: 1; filter: brightness(0.55); cursor: not-allowed; }
.baton.down { filter: brightness(1.15); }
.baton.hinted { outline: 3px solid #9df0b0; outline-offset: 2px; animation: beckon 0.5s 6 alternate; }

@keyframes beckon { to { outline-offset: 5px; } }

.cap { width: 26px; height: 26px; font-size: 15px; }

kbd {
  position: absolute;
  bottom: -8px;
  min-width: 16px;
  height: auto;
  padding: 0;
  border: 0;
  border-radius: 4px;
  background: #20130a;
  box-shadow: 0 0 0 1px #8a6535;
  color: #d9c6a5;
  font: 10px / 14px var(--font-sans);
  text-align: center;
  text-transform: uppercase;
}

@media (pointer: coarse), (max-width: 500px) { kbd { display: none; } }

@container (max-width: 660px) {
  .keyboard { padding-block: 8px 12px; }
  .column { gap: 9px; }
  .baton { flex-wrap: wrap; align-content: center; gap: 0 2px; width: min(94%, 104px); height: 36px; min-height: 0; font-size: 15px; }
  .cap { width: 18px; height: 18px; font-size: 12px; }
}

@media (max-width: 760px) and (max-height: 700px) {
  .keyboard { padding-block: 5px 9px; border-top-width: 4px; }
  .column { gap: 7px; }
  .baton { height: 32px; min-height: 0; font-size: 14px; }
  .cap { width: 16px; height: 16px; font-size: 11px; }
}
