@import "stet/look";

@palette { color: #f8cb4d }

:root {
  --font-heading: "Iowan Old Style", "Palatino Linotype", Georgia, serif;
  --radius: 12px;
  --ink: #1a1523;
  --panel: #251e31;
  --edge: #3b3149;
  --chalk: #fff8ec;
  --dim: #b9aec8;
  --custard: #f8cb4d;
  --firm: #7fe3a6;
  --bogging: #ffb340;
  --sinking: #ff5d6c;
}

/* The look's own parts take these, so that they match the panels. */

.page {
  --background: var(--ink);
  --card: var(--panel);
  --popover: var(--panel);
  --muted: var(--edge);
  --secondary: var(--edge);
  --accent: var(--edge);
  --border: var(--edge);
  --muted-foreground: var(--dim);
}

body { background: var(--ink); }

/* The frame. On a wide screen everything fits the window, and the green takes what's left. */

.page {
  display: grid;
  grid-template: auto minmax(0, 1fr) / minmax(0, 1fr);
  gap: 0.75rem;
  height: 100dvh;
  min-height: 34rem;
  padding: 0.75rem 1.25rem 1rem;
  background: radial-gradient(ellipse at 38% 40%, #2f2440, var(--ink) 70%);
  color: var(--chalk);
  outline: none;
}

.page > header { display: flex; align-items: center; gap: 0.5rem 1.5rem; }

h1 { margin: 0 auto 0 0; font-size: 1.65rem; white-space: nowrap; }
h1 em { color: var(--custard); }

.tools { display: flex; }

main { display: grid; grid-template-columns: minmax(0, 1fr) 19.5rem; gap: 1.25rem; }

.course { display: grid; grid-template: auto minmax(0, 1fr) auto / minmax(0, 1fr); gap: 0.5rem; }

aside { display: flex; flex-direction: column; gap: 0.6rem; min-height: 0; overflow-y: auto; }

.panel {
  padding: 0.75rem 0.9rem;
  border: 1px solid var(--edge);
  border-radius: var(--radius);
  background: var(--panel);
}

/* The holes. */

.holes { display: flex; gap: 0.35rem; }

.holes button {
  display: grid;
  place-items: center;
  width: 2.1rem;
  height: 2.1rem;
  padding: 0;
  border: 1px solid var(--edge);
  border-radius: 50%;
  color: var(--dim);
  font-weight: 600;
}

.holes .within-par { border-color: var(--firm); background: #7fe3a622; color: var(--firm); }

.holes .over-par {
  border-color: var(--bogging);
  border-radius: 25%;
  background: #ffb34022;
  color: var(--bogging);
}

.holes button:hover { border-color: var(--dim); color: var(--chalk); }

.holes button[aria-current="step"] {
  border-color: var(--chalk);
  background: var(--chalk);
  color: var(--ink);
}

.hole-heading { display: flex; flex-wrap: wrap; align-items: center; gap: 0.3rem 1rem; }
.hole-heading hgroup { flex: 1; min-width: 0; }
.hole-heading h2 { font-size: 1.3rem; }
.hole-heading h2 small { color: var(--custard); font-style: italic; }
.hole-heading h2 .moved { color: var(--firm); white-space: nowrap; }
.hole-heading p { margin: 0; color: var(--dim); }
.hole-heading .advice { display: none; color: var(--chalk); font-weight: 600; }

.hole-heading .tip.danger { color: var(--sinking); font-weight: 600; }
.hole-heading h2 { overflow-wrap: anywhere; }

.made-actions { display: flex; flex-wrap: wrap; gap: 0.4rem; }
.made-actions button { min-width: 5rem; }

@media (max-width: 75rem) {
  .made-actions { flex-basis: 100%; }
}

.tally { display: flex; gap: 1.1rem; margin: 0; text-align: center; }
.tally div { display: block; }

.tally dt {
  color: var(--dim);
  font-size: 0.7rem;
  letter-spacing: 0.06em;
  text-transform: uppercase;
}

.tally dd { margin: 0; font-size: 1.4rem; font-weight: 700; line-height: 1.15; }

/* The green. */

.green { position: relative; }
.green canvas { position: absolute; inset: 0; width: 100%; height: 100%; }
#green { border-radius: var(--radius); outline: none; touch-action: none; user-select: none; }
#green:focus-visible { box-shadow: inset 0 0 0 1px #fff8ec55; }
#green.ready { cursor: grab; }
#green.placing { cursor: crosshair; }
#green.pulling { cursor: grabbing; }

.first-hint {
  position: absolute;
  top: 22%;
  left: 50%;
  margin: 0;
  padding: 0.45rem 1rem;
  border-radius: 2rem;
  background: #1a1523d9;
  font-weight: 600;
  white-space: nowrap;
  translate: -50% 0;
  pointer-events: none;
}

.holed {
  position: absolute;
  top: 50%;
  left: 50%;
  display: grid;
  gap: 0.6rem;
  padding: 1rem 1.75rem 1.25rem;
  border-radius: 18px;
  background: #1a1523e6;
  box-shadow: 0 10px 40px #0007;
  text-align: center;
  translate: -50% -50%;
}

.holed p { margin: 0; }

.holed strong {
  color: var(--custard);
  font: italic 700 2rem var(--font-heading);
  white-space: nowrap;
}

@media (prefers-reduced-motion: no-preference) {
  .holed { animation: pop 0.35s cubic-bezier(0.3, 1.5, 0.6, 1); }
}

@keyframes pop { from { opacity: 0; scale: 0.6; } }

/* The strip. */

.strip { margin: 0; padding: 0.5rem 0.4rem 0.25rem; }

.strip figcaption {
  display: flex;
  justify-content: space-between;
  gap: 0.5rem;
  margin: 0;
  padding: 0 0.6rem 0.3rem;
  font-size: 0.85rem;
  white-space: nowrap;
}

.strip strong { color: var(--chalk); }
.strip .readout { color: var(--dim); font-variant-numeric: tabular-nums; }

.strip canvas {
  display: block;
  width: 100%;
  height: clamp(8.5rem, 22dvh, 14rem);
  cursor: crosshair;
  touch-action: pan-y;
}

/* The controls. */

.controls {
  display: grid;
  grid-template-columns: auto minmax(0, 1fr) 3.6rem;
  align-items: center;
  gap: 0.4rem 0.6rem;
}

.controls label { color: var(--dim); }
.controls input { width: 100%; }

.controls .reading {
  font-weight: 700;
  font-variant-numeric: tabular-nums;
  text-align: end;
  white-space: nowrap;
}

.controls button { grid-column: 1 / -1; margin-top: 0.2rem; font-weight: 700; }

/* Moving the ball. Its fields cover the strip, so that the green keeps its size for the tap. */

.move-buttons { display: flex; grid-column: 1 / -1; gap: 0.4rem; }
.move-buttons button { flex: 1; font-weight: 500; }

.course { scroll-margin-block: 0.25rem; }
.strip, .mover { grid-area: -2 / 1; }
.course:has(.mover) .strip { visibility: hidden; }

.mover { display: grid; place-content: center; gap: 0.4rem; padding: 0.4rem 0.6rem; }
.mover p { margin: 0; text-align: center; }
.mover .row { flex-wrap: nowrap; justify-content: center; align-items: end; gap: 0.4rem; }
.mover label { flex: 0 1 6rem; min-width: 0; color: var(--dim); }
.mover input { width: 100%; color: var(--chalk); }

/* The legend. */

.legend h2 { font-size: 0.95rem; }
.legend h2 small { color: var(--dim); font-size: 0.8rem; font-weight: 400; }
.legend ul { margin: 0.35rem -0.45rem; padding: 0; list-style: none; }
.legend p { margin: 0; color: var(--dim); font-size: 0.8rem; }

.legend li {
  display: grid;
  grid-template-columns: auto 5rem minmax(0, 1fr);
  align-items: center;
  gap: 0.1rem 0.45rem;
  margin: 0;
  padding: 0.4rem 0.45rem;
  border-radius: 8px;
  transition: background 0.15s;
}

.legend li.underfoot { background: #ffffff16; }
.legend li small { grid-column: 2 / -1; color: var(--dim); font-size: 0.78rem; }

.swatch { width: 0.9rem; height: 0.9rem; border-radius: 55% 45% 60% 40% / 50% 60% 40% 50%; }

.gauge { position: relative; display: flex; height: 0.55rem; }
.gauge span:first-of-type { border-radius: 4px 0 0 4px; }
.gauge span:last-of-type { border-radius: 0 4px 4px 0; }

.gauge i {
  position: absolute;
  inset-block: -4px;
  width: 3px;
  margin-left: -1.5px;
  border-radius: 2px;
  background: var(--chalk);
  box-shadow: 0 0 0 1px var(--ink);
}

.band-firm { background: var(--firm); }
.band-bogging { background: var(--bogging); }

.band-sinking {
  background: repeating-linear-gradient(135deg, var(--sinking) 0 3px, #b03a4c 3px 5px);
}

/* The caddie. It keeps its height, so that the controls don't move under the pointer. */

.caddie { flex: none; min-height: 10.8rem; border-inline-start: 4px solid var(--tone, var(--edge)); }
.caddie h2 { color: var(--tone, var(--chalk)); font-size: 1.25rem; }
.caddie p { margin: 0.3rem 0 0; color: var(--dim); line-height: 1.35; }
.caddie .advice { color: var(--chalk); }

.ending-sunk { --tone: var(--sinking); }
.ending-at_rest { --tone: var(--firm); }
.ending-holed { --tone: var(--custard); }

/* The editor. */

.pieces { display: flex; flex-wrap: wrap; align-items: center; gap: 0.4rem; padding: 0.5rem 0.6rem; }
.pieces > span { margin-inline-end: 0.2rem; color: var(--dim); }

.inspector { display: grid; grid-template-columns: repeat(2, minmax(0, 1fr)); gap: 0.6rem; }
.inspector :is(.whole, p) { grid-column: 1 / -1; margin: 0; }
.inspector label { color: var(--dim); }
.inspector :is(input, select) { width: 100%; color: var(--chalk); }

/* The dialogs. */

.scorecard :is(td, th) { height: auto; padding-block: 0.4rem; }
.scorecard .summary { color: var(--custard); font-size: 1.1rem; font-weight: 600; }

/* Close has the focus, so it has to be in view, or the browser would scroll down to it. */
.scorecard footer {
  position: sticky;
  bottom: 0;
  background: var(--panel);
  box-shadow: 0 1rem 0 1.5rem var(--panel);
}

.my-holes { width: min(34rem, 100vw - 2rem); max-width: none; }
.my-holes h2 { outline: none; }
.my-holes h2 small { color: var(--dim); font-weight: 400; }
.my-holes form { display: flex; gap: 0.5rem; }
.my-holes form button { align-self: end; }
.my-holes form label { flex: 1; min-width: 0; }
.my-holes td { height: auto; padding-block: 0.3rem; overflow-wrap: anywhere; white-space: normal; }
.my-holes .actions { display: flex; justify-content: end; }

.help { width: min(40rem, 100vw - 2rem); max-width: none; }
.help p { color: var(--chalk); }
.help h2 { outline: none; }
.help .shortcuts { display: block; columns: 15rem; column-gap: 2rem; }

/* On a small screen the green and the strip fill the window, and the panels follow below them. */

@media (max-width: 56rem), (max-height: 34rem) {
  .page {
    --rim: 0.5rem;
    grid-template-rows: auto 1fr auto;
    height: auto;
    min-height: 100dvh;
    padding: var(--rim) 0.6rem 1rem;
  }

  /* This holds the first two rows to the window's height, so the course gets what the header leaves.
     The header's own height varies, since it can wrap, and its buttons are larger with touch. */
  .page::before { content: ""; grid-area: 1 / 1 / 3; height: calc(100svh - 2 * var(--rim)); }
  .page > header { grid-area: 1 / 1; }
  h1 { flex: 1; line-height: 1; white-space: normal; }

  main { grid-area: 2 / 1 / 4; grid-template: subgrid / minmax(0, 1fr); gap: normal; }
  .course { grid-template-rows: auto minmax(9rem, 1fr) auto; }
  aside { display: grid; grid-template-columns: repeat(auto-fit, minmax(min(18rem, 100%), 1fr)); }
  .legend { grid-column: 1 / -1; }
  .tools button:has(span) { aspect-ratio: 1; padding: 0; }
  .tools span { display: none; }

  /* The caddie is out of sight, so its advice takes the place of the hole's tip. */
  .hole-heading .advice { display: block; }
  .hole-heading .tip:has(+ .advice) { display: none; }
}

@media (max-width: 46rem), (max-height: 34rem) {
  .page { gap: 0.4rem; }
  .page > header { flex-wrap: wrap; gap: 0.15rem 0.5rem; }
  h1 { font-size: 1.3rem; }
  .holes { order: 1; justify-content: space-between; gap: 0; width: 100%; }
  .holes button { width: 2rem; height: 2rem; }
  .course { gap: 0.25rem; }
  .hole-heading { display: grid; grid-template-columns: minmax(0, 1fr) auto auto; gap: 0 0.4rem; }
  .hole-heading hgroup { display: contents; }
  .hole-heading h2 { font-size: 1.05rem; }
  .hole-heading p { grid-area: 2 / 1 / 3 / -1; min-height: 2lh; font-size: 0.8rem; line-height: 1.25; }
  .made-actions { grid-column: 1 / -1; padding-top: 0.15rem; }
  .tally { gap: 0.6rem; }
  .tally dt { font-size: 0.6rem; }
  .tally dd { font-size: 1.05rem; }
  .strip figcaption { font-size: 0.72rem; }
  .strip canvas { height: 8rem; }
}

/* A phone that's held sideways has no height to spare, so the hole's heading goes to the side. */

@media (max-height: 34rem) and (orientation: landscape) {
  .page { --rim: 0.25rem; gap: 0.25rem; }
  .page > header { flex-wrap: nowrap; }
  h1 { flex: initial; font-size: clamp(0.9rem, 2.6vw, 1.3rem); }
  .holes { order: 0; flex: 1 0 18rem; max-width: 21rem; }

  .course {
    grid-template: minmax(7rem, 1fr) auto / minmax(0, 1fr) clamp(9.5rem, 25vw, 16rem);
    column-gap: 0.75rem;
  }

  .hole-heading {
    grid-area: 1 / 2 / 3;
    grid-template-columns: minmax(0, 1fr) auto;
    align-content: start;
    row-gap: 0.5rem;
  }

  .hole-heading h2 { grid-column: 1 / -1; }
  .hole-heading p { grid-row: 3 / 4; }
  .strip { padding-block: 0.25rem 0; }
  .strip figcaption { padding-bottom: 0; }
  .strip canvas { height: clamp(6.5rem, 32svh, 9rem); }
}

/* With touch the buttons are taller, so they use up the header's margins, and more share a row. */

@media (pointer: coarse) and (orientation: landscape) {
  .page > header { margin-block: -0.25rem; }
}

@media (pointer: coarse) and (orientation: landscape) and (max-width: 40rem) {
  .page > header { column-gap: 0.25rem; }
  .made-actions button { min-width: 4.5rem; }
  :is(.made-actions, .pieces) button { padding-inline: 0.3rem; }
}
