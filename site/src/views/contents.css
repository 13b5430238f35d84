.summary { margin: 0; color: var(--faint); }

h3 { margin: 6px 0 0; color: var(--brass); font: italic 400 22px / 1 var(--font-heading); }

ol {
  display: grid;
  grid-template-columns: repeat(auto-fill, minmax(210px, 1fr));
  gap: 10px;
  margin: 0;
  padding: 0;
  list-style: none;
}

li { margin: 0; }

a {
  display: grid;
  grid-template-columns: 1fr auto;
  gap: 4px;
  height: 100%;
  padding: 10px 14px;
  border: 1px solid #ffffff1c;
  border-radius: 10px;
  background: #ffffff08;
  color: inherit;
  text-decoration: none;
}

a:hover { background: #ffffff16; }
a.gold { border-color: #f0c67488; background: #f0c67414; }
a[aria-current] { border-color: #fff; }
strong, a > svg { grid-column: 1 / -1; }
strong { font: 400 18px / 1.2 var(--font-heading); overflow-wrap: anywhere; }
small { display: flex; align-items: center; gap: 4px; color: var(--faint); }
.gold .result { color: var(--brass); font-weight: 700; }
.gold .result :global(svg) { fill: currentColor; }

.shelf { outline: none; }
.shelf li { position: relative; }
.shelf strong { padding-right: 28px; }
.shelf button { position: absolute; top: 4px; right: 4px; }
