@import "stet/look";
@import "./fittings.css";

@palette { color: #e8b95a; gray: cool }

:root {
  --font-heading: "Iowan Old Style", "Palatino Linotype", Palatino, Georgia, "Liberation Serif", serif;
  --font-size: 15px;
  --night: #12152e;
  --ink: #1d140b;
  --faint: #b4b7d4;
  --brass: #f0c674;
  --oak: #dcb073;
  --wire: #a9a49b88;
  --alarm: #d9364a;
  /* The width of the tower's side walls, which the bells and their levers both stand between. */
  --pier: 12px;
}

.page {
  --secondary: #2c3060;
  --muted: #23274d;
  --accent: #3a3f78;
  --popover: #23274d;
}

body {
  min-height: 100dvh;
  background: linear-gradient(#0b0e26, #1e2250 45%, #4a3566 78%, #a55f5e) fixed #0b0e26;
}

.page {
  isolation: isolate;
  display: flex;
  flex-direction: column;
  max-width: 1180px;
  min-height: 100dvh;
  margin: 0 auto;
  padding: 0 20px 10px;
  background: none;
  outline: none;
}

.masthead { display: flex; align-items: center; gap: 2px; min-height: 54px; }

h1 {
  flex: 1;
  margin: 0;
  color: var(--brass);
  font: italic 400 26px / 1 var(--font-heading);
}

/* A dialog hangs from the top, so that the workshop's bells stay put as its tune grows. */
dialog {
  --drop: min(7vh, 4vw);
  width: min(820px, 100vw - 16px);
  max-width: none;
  max-height: calc(100dvh - var(--drop) - 16px);
  margin-top: var(--drop);
  background: #191c3a;
}

/* The parts of the workshop. A caption says what's chosen in one, beside the tools that change it. */
.part { display: grid; grid-template-columns: minmax(0, 1fr); gap: 8px; }
.part header { display: flex; align-items: center; justify-content: space-between; gap: 8px; }
.part hgroup { display: flex; flex-wrap: wrap; align-items: baseline; gap: 0 12px; }
.part h4 { margin: 0; font: 400 19px / 1.2 var(--font-heading); }
.part hgroup p, .caption small { margin: 0; color: var(--faint); font-size: 13px; }
.caption small { flex: 1 1 19rem; }
.caption { display: flex; flex-wrap: wrap; align-items: center; justify-content: space-between; gap: 6px 12px; }
.tools { display: flex; flex-wrap: wrap; gap: 6px; }

/* A browser drops a press if what it landed on is removed, as a bell is when it's drawn to swing. */
button svg { pointer-events: none; }

.toast { overflow-wrap: anywhere; }

/* Over the game, a notice goes at the top and short of Mute, where it covers nothing that's in use. */
.page:not(.covered) .toasts { --toasts-inset: 2px 58px auto 8px; width: auto; max-width: 25rem; margin: 0 auto; }
.page:not(.covered) .toast { padding-block: 6px; font-size: 14px; line-height: 18px; }

@media (max-width: 760px) {
  :root { --pier: 4px; }
  .page { padding: 0 8px 6px; }
  .masthead { min-height: 40px; }
  h1 { font-size: 18px; }
}

@media (prefers-reduced-motion: reduce) {
  *, ::before, ::after { animation: none !important; transition: none !important; }
}
