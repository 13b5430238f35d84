.belfry { display: flex; flex: 1; flex-direction: column; }

.roof {
  height: 54px;
  margin-inline: -8px;
  border-bottom: 6px solid #2b5a57;
  background: repeating-linear-gradient(90deg, #0000 0 20px, #0003 20px 22px), linear-gradient(100deg, #5aa393, #27504f);
  clip-path: polygon(50% 0, 66% 34%, 84% 62%, 100% 84%, 100% 100%, 0 100%, 0 84%, 16% 62%, 34% 34%);
}

.arcade {
  display: flex;
  flex: 1;
  min-height: 76px;
  padding: 16px var(--pier) 0;
  background: repeating-linear-gradient(#0000 0 21px, #00000030 21px 23px), linear-gradient(100deg, #77687a, #453c58);
  box-shadow: inset 0 8px 8px -4px #0008;
}

.bay { display: flex; flex: 1 1 0; justify-content: center; min-width: 0; container-type: size; }

.arch {
  --vault: 36px;
  --widest: min(150px, 17vh);
  /* A bell is no taller than its bay has room for. */
  width: min(86%, var(--widest), (100cqh - var(--vault)) * 0.8);
  padding-top: var(--vault);
  border-radius: 50% 50% 0 0 / var(--vault) var(--vault) 0 0;
  background: linear-gradient(var(--wire), var(--wire)) bottom / 2px 60% no-repeat, linear-gradient(#0c0e27, #252353 70%, #533761);
  box-shadow: 0 0 0 3px #9a8a9666, inset 0 6px 12px #000a;
}

.bell { display: block; width: 100%; overflow: visible; user-select: none; }
.arch .bell { border-top: 7px solid var(--beam); }
.paint { position: absolute; width: 0; height: 0; }

.crown { fill: none; stroke: #8a5c28; stroke-width: 5; }
.body { fill: url(#bronze); }
.bands { fill: none; stroke: #3c210c88; stroke-width: 1.4; }
.clapper { fill: #6d6a72; }
.medallion { fill: var(--bell); stroke: #3c210c; stroke-width: 1.5; }
.wave { fill: var(--bell); opacity: 0; transform-origin: 0 66px; pointer-events: none; }
text { fill: var(--ink); font-size: 25px; font-weight: 700; text-anchor: middle; dominant-baseline: central; }

.swinging .casting { animation: swing 1.5s ease-out; }
.swinging .wave { animation: spread 0.9s ease-out; }

@keyframes swing {
  8% { rotate: 13deg; }
  28% { rotate: -9deg; }
  50% { rotate: 5deg; }
  74% { rotate: -2deg; }
}

@keyframes spread {
  from { opacity: 0.75; scale: 0.7; }
  to { scale: 1.7; }
}

@media (max-height: 740px) {
  .roof { height: 34px; }
  .arcade { padding-top: 10px; }
  .arch { --vault: 20px; --widest: 12vh; }
}

@media (max-width: 760px) {
  .roof { display: none; }
  .arcade { min-height: clamp(36px, 8dvh - 15px, 84px); padding-top: 5px; border-radius: 10px 10px 0 0; }
  .arch { --vault: 6px; --widest: 52px; }
  .arch .bell { border-top-width: 3px; }
}
