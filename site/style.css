@import "stet/look";

:root {
  --font-size: 14px;
  --font-heading: "Iowan Old Style", Palatino, Georgia, serif;
  --room: #05070b;
  --chalk: #ddd8cb;
  --faint: #8f8f9a;
  --brass: #d2ac66;
}

html, body { margin: 0; height: 100%; overflow: hidden; background: var(--room); }
main { height: 100dvh; display: flex; flex-direction: column; color: var(--chalk); background: var(--room); user-select: none; }
main > header, main > footer { display: flex; align-items: center; justify-content: space-between; gap: 0.4rem 1.5rem; padding: 0.6rem 1.5rem; }
h1 { margin: 0; font-size: 1.6rem; font-style: italic; font-weight: 400; white-space: nowrap; color: var(--brass); }

.stage { position: relative; flex: 1; min-height: 0; overflow: hidden; }
.stage canvas { position: absolute; inset: 0; width: 100%; height: 100%; touch-action: none; cursor: crosshair; }
.stage canvas.tool-fingers { cursor: grab; }
.stage canvas.tool-fingers:active { cursor: grabbing; }
.stage .alert { position: absolute; top: 45%; left: 50%; translate: -50% -50%; }

/* The caption's height is fixed, so that the table doesn't jump when its words change. */
.caption { display: flex; align-items: center; height: 2.6em; margin: 0; font: 1.05rem/1.25 var(--font-heading); }
.controls { display: flex; flex: none; align-items: center; gap: 0.3rem; }
.controls [aria-pressed="true"] { color: var(--brass); }

@media (max-width: 760px) and (orientation: portrait) {
  main > header, main > footer { flex-direction: column; padding: 0.5rem; text-align: center; }
  h1 { font-size: 1.25rem; }
  .caption { font-size: 0.9rem; }
  .controls { flex-wrap: wrap; justify-content: center; }
}
