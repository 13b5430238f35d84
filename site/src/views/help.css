p, ol { margin: 0; font-size: 16px; }
ol { display: grid; gap: 8px; }
b { color: var(--brass); }
