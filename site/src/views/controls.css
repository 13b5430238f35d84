/* For one puzzle in one window, Hint, Undo and Start over never move. Three things see to that:
   - They stand against the bar's end, and whatever comes and goes is before them.
   - The bar keeps its height, with room for a message of two lines, the medal and Next tune.
   - Nothing above the bar changes height during a game, which is why play.css fixes Listen's width.

   The bar has three layouts, each in a block below:
   - Wide, over 760 pixels: one row.
   - Narrow, up to 760: smaller, and one row if that fits. Otherwise the message is over the buttons.
   - Stacked, up to 640 and at least 640 high: as narrow, but the message always has its own row.

   Colors are safe to change. After changing a size or a message, run controls.tests and
   layout.tests, which have windows for each layout. */

.controls {
  position: sticky;
  bottom: 6px;
  display: flex;
  flex-wrap: wrap;
  align-items: center;
  justify-content: end;
  border: 1px solid #ffffff1c;
  border-radius: 14px;
  background: #12152ef0;
}

/* The bar sticks to the window's foot, and would otherwise cover what has the focus. */
:global(html) { scroll-padding-bottom: var(--clearance); }

.controls.astray { border-color: var(--alarm); background: #3a1420f0; }
.controls.solved { border-color: var(--brass); background: #33270ff0; }
.controls p { flex: 1 1 var(--message-width, 0%); margin: 0; }
.buttons { display: flex; flex-wrap: wrap; justify-content: end; gap: 6px; }

.medal { background: radial-gradient(circle at 35% 30%, #f4f6fa, #8f98ab); animation: award 0.7s cubic-bezier(0.2, 1.6, 0.4, 1); }
.medal.gold { background: var(--gold); box-shadow: 0 0 20px #ffcf70; }

@keyframes award { from { scale: 0; rotate: -120deg; } }

/* Wide. The buttons set the height, since with their padding they're as tall as two lines. */
@media (width > 760px) {
  :global(html) { --clearance: 130px; }
  .controls { gap: 6px 14px; padding: 6px 12px 6px 20px; }
  .controls p { font-size: 17px; line-height: 20px; }
  .buttons { padding-block: 4px; }

  /* Just over 760, icons would push the longest message to a third line. 900 allows for a wider font. */
  @media (width <= 900px) {
    .controls :is(a, button) :global(svg) { display: none; }
  }
}

/* Narrow. The message always takes two lines' height, and gives up width to the medal and Next tune. */
@media (width <= 760px) {
  :global(html) { --clearance: 200px; }
  .controls { --message-width: 16rem; gap: 3px 8px; padding: 4px 6px; }
  .solved { --message-width: 11rem; }
  .controls p { align-content: center; min-height: 32px; font-size: 14px; line-height: 16px; }
  .controls :is(a, button) { padding-inline: 10px; font-size: 14px; }
  .controls :is(a, button) :global(svg) { display: none; }
  .medal { width: 24px; height: 24px; font-size: 13px; }

  /* Under 360, four buttons need less padding to stay on one row beside a scrollbar. */
  @media (width <= 359px) {
    .controls :is(a, button) { padding-inline: 5px; }
  }

  /* A touch screen's taller buttons would leave too little height for the drum and the levers. */
  @media (height <= 859px) {
    .controls :is(a, button) { height: 32px; min-height: 0; }
  }

  /* At these widths, Next tune can add a row. A window that's too low to be stacked has the bar at its
     foot, so it grows upward, but a scrollbar that came with the row would move the buttons sideways. */
  @media (460px <= width <= 620px) and (height <= 639px) {
    :global(html) { scrollbar-gutter: stable; }
  }
}

/* Stacked. The bar can have room below it, so a new row would push the buttons down. The message
   shares its row only with the medal. */
@media (width <= 640px) and (height >= 640px) {
  .controls { --message-width: calc(100% - 40px); }
}
