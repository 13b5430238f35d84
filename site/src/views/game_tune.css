.tune {
  --bead: min(38px, 4.6vw);
  --rise: 40px;
  --foot: 24px;
  display: grid;
  grid-template-columns: repeat(auto-fit, minmax(var(--column, var(--bead)), 1fr));
  row-gap: 6px;
  width: min(100%, var(--places) * var(--bead) * 1.6);
  margin: 0 auto;
  padding: 0;
  list-style: none;
}

.tune.long { --bead: 26px; --rise: 52px; }

li {
  position: relative;
  height: calc(var(--bead) + var(--rise) + var(--foot));
  margin: 0;
  /* The lines of a stave. */
  background: repeating-linear-gradient(var(--stave-line) 0 1px, transparent 1px 24.6%) top / 100% calc(100% - var(--foot)) no-repeat;
}

small, .double-bar { position: absolute; left: 50%; translate: -50%; }

.bead { font-size: calc(var(--bead) * 0.54); }
.rung:not(.wrong) .bead { background: var(--bell); color: var(--ink); }
.wrong .bead { opacity: 0.55; }
[aria-current] .bead { z-index: 1; color: #fff; }

.double-bar {
  top: 0;
  bottom: var(--foot);
  width: 9px;
  border: solid #ffffff55;
  border-width: 0 4px 0 1px;
}

small {
  bottom: 0;
  min-width: 20px;
  border-radius: 4px;
  font: 700 12px / 17px var(--font-sans);
  text-align: center;
  white-space: nowrap;
}

.struck { background: var(--oak); color: var(--ink); }
.stray { padding: 0 2px; background: var(--alarm); color: #fff; }
.foreseen { box-shadow: inset 0 0 0 1px; color: #9df0b0; }
.foreseen.clash { padding: 0 2px; color: #ff8d99; }
.stray::before, .clash::before { content: "×"; }

@media (max-height: 859px) {
  .tune.long { --rise: 28px; --foot: 21px; }
}

@media (max-height: 740px) {
  .tune { --bead: 32px; --rise: 22px; --foot: 21px; }
}

@media (max-width: 760px) {
  .tune { --bead: 26px; --column: 36px; --rise: 12px; --foot: 19px; row-gap: 3px; }
  .tune.long { --bead: 22px; --column: 24px; --rise: 7px; --foot: 14px; row-gap: 1px; }
  .tune.long small { font-size: 10px; line-height: 12px; }
  /* This leaves room for the ring round the next note. */
  #song-tune { padding: 4px 2px 0; }
}

@media (max-width: 760px) and (max-height: 799px) {
  #song-tune {
    --bead: clamp(22px, 80vw / var(--places), 26px);
    --rise: 7px;
    --foot: 14px;
    grid-template-columns: repeat(var(--places), minmax(var(--note-width), 1fr));
    overflow: auto hidden;
    overscroll-behavior-x: contain;
    scrollbar-width: thin;
    scrollbar-color: var(--wire) transparent;
  }

  #song-tune small { font-size: 10px; line-height: 12px; }
}

/* Forced colors take away the fills and the glow, so these go by shape and the system's own colors. */
@media (forced-colors: active) {
  .bead { forced-color-adjust: none; border-color: CanvasText; background: Canvas; color: CanvasText; }
  .rung:not(.wrong) .bead { background: CanvasText; color: Canvas; }
  [aria-current] .bead { border-color: Highlight; color: CanvasText; box-shadow: 0 0 0 4px Highlight; }

  .wrong:not(.wrong ~ *) :is(.bead, .double-bar) {
    forced-color-adjust: none;
    width: var(--bead);
    border: 2px solid CanvasText;
    border-radius: 0;
    background: Mark;
    color: MarkText;
    opacity: 1;
  }
}
