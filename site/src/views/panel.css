.panel { display: grid; grid-template-columns: minmax(0, 1fr); gap: 14px; }
header { display: flex; align-items: center; gap: 4px; }
h2 { flex: 1; margin: 0; color: var(--brass); font: italic 400 28px / 1 var(--font-heading); }
