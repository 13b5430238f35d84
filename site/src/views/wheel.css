svg { display: block; width: 100%; user-select: none; }
text { font-weight: 700; text-anchor: middle; dominant-baseline: central; }

.turning { transition: rotate 0.2s cubic-bezier(0.15, 0.8, 0.3, 1); }

.brass { fill: url(#brass); }
.teeth { fill: none; stroke: url(#brass); stroke-width: 12; stroke-dasharray: 1; }
.tracery { fill: none; stroke: url(#brass); stroke-width: 4; }
.track { fill: #33200f; }
.hollow { fill: #161533; }

.pin { stroke: #000a; stroke-width: 2; }
.pin-mark { fill: var(--ink); }
.bare { fill: #0e0803; stroke: #a67f45; stroke-width: 2; }

.dial { fill: none; stroke: var(--night); stroke-width: 26; }
.dial-number { fill: #e6e3f5; font-size: 17px; }
.dial-number.swept { fill: #ffe9a8; }
.sweep { fill: none; stroke: #ffeeb845; stroke-width: 77; }

.reader { fill: #eef1f8; stroke: #2b2f40; stroke-width: 1.5; transform-origin: 0 -196px; animation: flick 0.22s; }
.plate { fill: #d5dae6; stroke: #2b2f40; stroke-width: 1.5; }
.plate-mark { fill: #2b2f40; font-size: 12px; letter-spacing: 0.12em; }

@keyframes flick { 25% { rotate: 16deg; } }
