.controls {
  position: sticky;
  bottom: 6px;
  display: flex;
  flex-wrap: wrap;
  align-items: center;
  justify-content: end;
  gap: 6px 14px;
  border: 1px solid #ffffff1c;
  border-radius: 14px;
  background: #12152ef0;
  padding: 10px 12px 10px 20px;
}

/* Neither two lines nor the medal make the bar taller, which would move its buttons. */
.controls p { flex: 1; margin: -4px 0; font-size: 17px; line-height: 20px; }
.controls.astray { border-color: var(--alarm); background: #3a1420f0; }
.controls.solved { border-color: var(--brass); background: #33270ff0; }
.buttons { display: flex; flex-wrap: wrap; justify-content: end; gap: 6px; }

.medal {
  display: grid;
  place-items: center;
  width: 34px;
  height: 34px;
  margin: -1px 0;
  border-radius: 50%;
  background: radial-gradient(circle at 35% 30%, #f4f6fa, #8f98ab);
  color: var(--ink);
  font-size: 18px;
  animation: award 0.7s cubic-bezier(0.2, 1.6, 0.4, 1);
}

.medal.gold { background: radial-gradient(circle at 35% 30%, #fff3c4, #dba02c); box-shadow: 0 0 20px #ffcf70; }

@keyframes award { from { scale: 0; rotate: -120deg; } }

@media (max-width: 900px) {
  .controls :is(a, button) :global(svg) { display: none; }
}

@media (max-width: 760px) {
  .controls { gap: 3px 8px; padding: 4px 6px; }
  /* There's always room for two lines, so that a long message doesn't move the levers. */
  .controls p { flex-basis: 16rem; align-content: center; min-height: 32px; margin: 0; font-size: 14px; line-height: 16px; }
  .solved p { flex-basis: 11rem; }
  .controls :is(a, button) { padding-inline: 10px; font-size: 14px; }
  .medal { width: 24px; height: 24px; font-size: 13px; }
}

/* Next tune mustn't add a row. It may in a lower window, where the bar grows upward from the foot. */
@media (max-width: 640px) and (min-height: 640px) {
  .controls p { flex-basis: calc(100% - 40px); }
}

@media (max-width: 359px) {
  .controls :is(a, button) { padding-inline: 5px; }
}

@media (max-width: 760px) and (max-height: 859px) {
  .controls :is(a, button) { height: 32px; min-height: 0; }
}
