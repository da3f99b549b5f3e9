@import "stet/look";

:root {
  --font-size: 14px;
  --font-heading: "Iowan Old Style", Palatino, Georgia, serif;
  --room: #05070b;
  --chalk: #ddd8cb;
  --faint: #8f8f9a;
  --brass: #d2ac66;
}

html, body { margin: 0; height: 100%; overflow: hidden; background: var(--room); }
main { height: 100dvh; display: flex; flex-direction: column; color: var(--chalk); background: var(--room); user-select: none; touch-action: none; }
main > header, main > footer { display: flex; align-items: center; justify-content: space-between; gap: 0.4rem 1.5rem; padding: 0.6rem 1.5rem; }
h1 { margin: 0; font-size: 1.6rem; font-style: italic; font-weight: 400; white-space: nowrap; color: var(--brass); }

.stage { position: relative; flex: 1; min-height: 0; overflow: hidden; container-type: size; }
.stage canvas { position: absolute; inset: 0; width: 100%; height: 100%; cursor: crosshair; }
.stage canvas.tool-drag { cursor: grab; }
.stage canvas.tool-drag:active { cursor: grabbing; }
.stage canvas:focus-visible { outline: 1px solid var(--brass); outline-offset: -1px; }
#keys { display: none; position: absolute; inset: auto 0 0.3rem; width: fit-content; margin: auto; padding: 0 0.6em; border-radius: 1em; text-align: center; color: var(--brass); background: #05070bd0; pointer-events: none; }
canvas:focus-visible ~ #keys { display: block; }
.stage .alert { position: absolute; top: 45%; left: 50%; translate: -50% -50%; }

.positive { color: #ff7a68; }
.negative { color: #74abff; }

/* A label is centered on its place, unless that would take part of it off the stage. */
.label { position: absolute; top: 0; left: 0; translate: clamp(0px, var(--x) - 50%, 100cqw - 100%) clamp(0px, var(--y) - 50%, 100cqh - 100%); }
.label { padding: 0 0.5em; border-radius: 1em; font-size: 0.8rem; white-space: nowrap; color: #b5b2aa; background: #05070bb0; pointer-events: none; }

/* The ball's label begins at its rim, whichever way the table is turned. */
.ball-label { transform: translateX(55%); }
@container (orientation: portrait) { .ball-label { transform: translateY(60%); } }

/* This one only adds a little light to what's behind it, so it can't hide a spark. */
.label.sheer { background: none; mix-blend-mode: screen; opacity: 0.75; }
.ghost-hand { position: absolute; translate: -50% -50%; line-height: 0; color: white; filter: drop-shadow(0 0 3px black); pointer-events: none; }
.ghost-hand svg { width: 2.4rem; height: 2.4rem; stroke-width: 1.4; }
.mark { position: absolute; top: 0; left: 0; padding: 4px; border: 1px solid; border-radius: 50%; line-height: 0; color: var(--brass); background: #05070b90; pointer-events: none; }
.mark svg { width: 18px; height: 18px; }

/* --above is where a mark's top would be above the finger. If that's off the stage, it drops 92px, to below the finger. */
.mark { --above: calc(var(--y) - 60px); translate: clamp(0px, var(--x) - 50%, 100cqw - 100%) min(max(0px, var(--above) + clamp(0px, var(--above) * -1000, 92px)), 100cqh - 100%); }
.tag b, .balance dd { font-weight: 600; font-variant-numeric: tabular-nums; }

.series, .series ol { display: flex; align-items: center; gap: 0.7em; margin: 0; padding: 0; list-style: none; white-space: nowrap; color: var(--faint); }
.series ol { padding: 0.3em 0; background: linear-gradient(to right, #ff7a68, #74abff) bottom / 100% 1px no-repeat; }
.series li { margin: 0; transition: color 0.3s; }
.series li:is(.positive, .negative) { text-shadow: 0 0 0.8em; }

.balance { display: flex; gap: 0; margin: 0; }
.balance div { display: flex; flex-direction: column-reverse; width: 4.4rem; text-align: center; }
.balance div:last-child { width: 3.4rem; border-left: 1px solid #34343c; color: var(--brass); }
.balance dt { font-size: 0.7rem; color: var(--faint); }
.balance dd { margin: 0; font-size: 1.1rem; line-height: 1.1; }

.caption { display: grid; font: 1.05rem/1.3 var(--font-heading); }
.caption > div { grid-area: 1 / 1; }
.caption .room { visibility: hidden; }
.caption p { margin: 0; }
.news { font-style: italic; color: #b4a4e0; }
.controls { display: flex; flex: none; align-items: center; gap: 0.3rem; }

/* These lie inside the photograph's frame, which is --x from the stage's side and --y from its foot. */
.controls.film { position: absolute; inset: auto calc(var(--x) + 0.6rem) calc(var(--y) + 0.8rem); width: fit-content; margin: auto; flex-wrap: wrap; justify-content: center; }
.controls [aria-pressed="true"] { color: var(--brass); }

/* A press on a disabled button would take the table's focus, and the page would never hear of it. */
button:disabled { pointer-events: none; }

@media (max-width: 1020px) {
  main > header, main > footer { gap: 0.3rem 0.6rem; padding: 0.4rem 0.75rem; }
  main > header { flex-wrap: wrap; }
  h1 { font-size: 1.25rem; }
  .balance div { width: 3.9rem; }
  .controls .segmented button { padding-inline: 0.45rem; }
  .series, .series small { font-size: 0.72rem; }
  .label { font-size: 0.68rem; }
  .caption { font-size: 0.85rem; }
}

@media (max-width: 900px) and (orientation: portrait) {
  main > header, main > footer { flex-direction: column; padding: 0.5rem; text-align: center; }
  .controls { flex-wrap: wrap; justify-content: center; gap: 0.15rem; }
}

@media (max-width: 780px) and (orientation: landscape) {
  main > header { display: grid; grid-template-columns: auto auto; row-gap: 0; }
  .balance { grid-area: 1 / 2 / span 2; }
}

/* On a phone each tool's icon goes above its name, or the four would take room from the table. */
@media (max-width: 480px), (max-width: 900px) and (orientation: landscape) {
  .controls .segmented button { flex-direction: column; gap: 0; height: auto; min-width: 2.8rem; padding: 0.15rem 0.3rem; font-size: 0.78rem; line-height: 1.1; }
  .controls .segmented svg { width: 1.15rem; height: 1.15rem; }
}
