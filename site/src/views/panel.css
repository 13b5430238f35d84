.panel { display: grid; grid-template-columns: minmax(0, 1fr); gap: 14px; }
header { display: flex; align-items: center; justify-content: space-between; }
h2 { margin: 0; color: var(--brass); font: italic 400 28px / 1 var(--font-heading); }
