h3 { scroll-margin-top: -76px; margin: 4px 0 -4px; padding-top: 8px; border-top: 1px solid #ffffff1c; }

h3 button {
  display: flex;
  align-items: center;
  gap: 6px;
  width: 100%;
  min-height: 36px;
  color: var(--brass);
  font: italic 400 22px / 1.1 var(--font-heading);
  cursor: pointer;
}

/* It waits at the foot of the workshop, and stays at its top once it has been scrolled to. */
.report {
  position: sticky;
  inset-block: 0 6px;
  z-index: 2;
  display: flex;
  align-items: center;
  gap: 12px;
  padding: 8px 10px 8px 14px;
  border: 1px solid #ffffff2a;
  border-radius: 14px;
  background: var(--night);
  box-shadow: 0 0 0 6px #191c3a, 0 0 8px 10px #191c3a;
}

.report.idle { position: static; }
.report.solvable { border-color: var(--brass); background: #33270f; }
.finding { flex: 1; min-width: 0; }
.finding small { display: block; color: var(--faint); font-size: 11px; line-height: 14px; letter-spacing: 0.1em; text-transform: uppercase; }
.finding p { margin: 0; font-size: 17px; line-height: 22px; }

.report:not(.solvable) .lamp { background: #ffffff14; color: var(--faint); }
.solvable .lamp { background: var(--gold); box-shadow: 0 0 16px #ffcf7099; }

@media (max-width: 760px) {
  .report { gap: 8px; padding: 4px 6px 4px 10px; }
  .lamp { display: none; }
  .report button { padding-inline: 10px; }
  .finding small { font-size: 10px; line-height: 12px; }
  /* There's always room for two lines, so that a longer report doesn't move the pins. */
  .finding { align-content: center; min-height: 46px; }
  .finding p { font-size: 14px; line-height: 17px; }
}
