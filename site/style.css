@import "stet/look";

@palette { color: #f59e42; gray: warm }

:root {
  --font-heading: "Iowan Old Style", Palatino, Georgia, serif;
  --cream: #f6dfc8;
  --amber: #ffc27d;
  --dim: #d1b298;
  --panel: #120705cc;
  --edge: #f6dfc826;
}

html, body { height: 100%; overflow: hidden; background: #0d0504; }

/* The canvas fills the window, and the tray is drawn wherever the stage is. */
#bench { position: fixed; inset: 0; width: 100%; height: 100%; touch-action: none; }
#stage { grid-area: stage; position: relative; pointer-events: none; }
#stage:not(:focus) > * { display: none; }
#stage svg { position: absolute; inset: 0; width: 100%; height: 100%; fill: none; stroke: white; filter: drop-shadow(0 0 1px black) drop-shadow(0 0 1px black); }
#stage p { position: absolute; inset: auto 0 0; width: fit-content; margin: 0 auto; padding: 0.1rem 0.6rem; border-radius: 0.4rem; font-size: 0.82rem; background: var(--panel); }

/* The dye's key lies on the tray's far rim, so nothing moves to make room for it. */
.dye-key { grid-area: stage; position: relative; place-self: start center; display: flex; gap: 0.7rem; margin: 0.3rem 0 0; padding: 0.1rem 0.6rem; border-radius: 0.4rem; font-size: 0.78rem; white-space: nowrap; background: var(--panel); pointer-events: none; }
.dye-key li { display: flex; align-items: center; gap: 0.3rem; margin: 0; }
.dye-key span { width: 0.75rem; height: 0.75rem; border-radius: 0.2rem; }

main {
  position: fixed;
  inset: 0;
  display: grid;
  grid-template:
    "header aside" 2.8rem
    "stage  aside" minmax(0, 1fr)
    "footer aside" auto
    / minmax(0, 1fr) clamp(15rem, 24vw, 24rem);
  gap: 0.3rem 1.25rem;
  padding: 0.6rem 1.25rem 0.75rem;
  color: var(--cream);
  user-select: none;
}

main > header { grid-area: header; position: relative; display: grid; place-items: center; pointer-events: none; }
main > header p { margin: 0; font: italic 1.15rem/1.15 var(--font-heading); text-align: center; }

main > footer { grid-area: footer; position: relative; display: flex; justify-content: center; gap: 0.6rem; }

aside { grid-area: aside; position: relative; display: flex; flex-direction: column; gap: 1rem; min-height: 0; }
h1 { margin: 0.6rem 0 0; font-size: 1.6rem; font-weight: 500; line-height: 1.1; color: var(--amber); }

/* Buttons */

.group { display: flex; gap: 2px; padding: 3px; border: 1px solid var(--edge); border-radius: 0.7rem; background: var(--panel); }
.steps { display: grid; grid-template-columns: 1fr 1fr; gap: 0.4rem; }

.control { padding-inline: 0.6rem; color: inherit; background: none; box-shadow: none; white-space: nowrap; }
.steps .control { min-height: 2.6rem; border: 1px solid var(--edge); background: var(--panel); }
.control:hover:enabled { background: #4a2a18; }
.control[aria-pressed="true"]:enabled { color: var(--amber); background: #573010; }
.control.next:enabled { color: #2a1204; background: var(--amber); }

.demonstration { display: flex; flex-wrap: wrap; align-items: center; gap: 0 0.5rem; font-size: 0.88rem; }
.demonstration small { margin: 0; color: var(--dim); }

/* The ledger */

.ledger { display: grid; gap: 0.15rem; margin: 0; font-size: 0.82rem; }
.ledger div { display: flex; justify-content: space-between; }
.ledger dt { font-size: inherit; font-weight: 400; color: var(--dim); }
.ledger dd { margin: 0; font-variant-numeric: tabular-nums; }

/* Prints hang from a line, each by a wooden peg. A row is as tall as its prints, where an auto one would shrink to a button's least height sooner than scroll. */

.prints { display: grid; grid-template-columns: 1fr 1fr; grid-auto-rows: max-content; align-content: start; min-height: 0; overflow: hidden auto; scrollbar-width: thin; }
.prints > p { grid-column: 1 / -1; margin: 0.5rem 0; padding-top: 0.8rem; border-top: 1px solid #a08462; font: italic 0.95rem var(--font-heading); color: var(--dim); }

.print { position: relative; display: block; padding: 1rem 0.4rem 0.4rem; color: var(--dim); text-align: center; align-self: start; outline-offset: -2px; }
.print::before { content: ""; position: absolute; inset: 0.5rem 0 auto; border-top: 1px solid #a08462; }
.print::after { content: ""; position: absolute; top: 0.1rem; left: calc(50% - 3px); width: 6px; height: 1.3rem; border-radius: 1px; background: #c9975a; box-shadow: 1px 1px 2px #000a; }
.print canvas { display: block; width: 100%; height: auto; box-shadow: 2px 4px 8px #000b; transform-origin: top; animation: swing 2.5s ease-out; }
.print small { display: block; margin-top: 0.25rem; font-size: 0.72rem; line-height: 1.2; color: inherit; }
.print .exposure { margin-top: 0.05rem; font-style: italic; opacity: 0.85; }

/* A tilted print is drawn smaller and lower, so that its corners cover no caption or neighbor. */
@keyframes swing {
  0% { rotate: 12deg; scale: 0.76; translate: 0 11%; opacity: 0; }
  25% { rotate: -6deg; scale: 0.86; translate: 0 6%; opacity: 1; }
  50% { rotate: 3deg; scale: 0.92; translate: 0 3%; }
  75% { rotate: -1deg; scale: 0.97; translate: 0 1%; }
}

@media (prefers-reduced-motion: reduce) {
  .print canvas { animation: none; }
}

/* A notice stays until it's dismissed, so it keeps clear of the tools. */
.toasts { width: min(15rem, 90vw); }

/* Where there's no room beside a tool's icon, its name goes under it. A finger gets no tooltip. */
@media (max-width: 960px) {
  .group { flex: auto; max-width: 16rem; }
  .group .control { flex: auto; flex-direction: column; gap: 0.1rem; height: auto; padding: 0.3rem 0.1rem; font-size: 0.7rem; }
  .group .control svg { font-size: 1rem; }
}

/* On a phone, or in any narrow window, the side panel goes under the tray. */
@media (max-aspect-ratio: 1), (max-width: 560px) {
  main {
    grid-template: "header" 4rem "stage" min(78vw, 52vh, 100vh - 15rem) "footer" auto "aside" minmax(0, 1fr) / minmax(0, 1fr);
    padding: 0.4rem 0.6rem;
  }

  main > header p { font-size: 1rem; }
  aside { gap: 0.6rem; padding-top: 0.3rem; }
  h1 { order: 1; margin: auto 0 0; font-size: 1rem; text-align: center; }
  .steps { grid-template-columns: repeat(4, 1fr); }
  .steps .control { flex-direction: column; gap: 0; height: auto; padding: 0.3rem 0; }
  .prints { grid-template-columns: repeat(3, 1fr); }
}

/* A phone or a short window scrolls the whole side panel, or the prints would get no room. */
@media (max-aspect-ratio: 1), (max-height: 600px) {
  aside { overflow-y: auto; }
  .prints { flex: none; }
}

/* The light table. The pictures are as wide as they can be, if they leave `--spare` of the window's height for the rest. */

dialog.light-table {
  --across: 2;
  --down: 1;
  --spare: 10.5rem;
  --width: min(100vw - 0.5rem, 110rem);
  --picture: max(6rem, min((var(--width) - 3rem) / var(--across) - 2.2rem, (100dvh - var(--spare)) / var(--down) * 240 / 176));
  width: var(--width);
  max-width: none;
  max-height: calc(100dvh - 0.5rem);
  margin: auto;
  padding: 0.5rem 0.6rem;
  border: 1px solid var(--edge);
  color: var(--cream);
  background: #1a0d08;
  scrollbar-width: thin;
}

dialog.light-table[open] { display: grid; grid-template-columns: minmax(0, 1fr); grid-auto-rows: max-content; gap: 0.5rem; }
dialog.light-table.alone { --across: 1; }
.light-table > * { margin: 0; }
.light-table .first { --ink: var(--amber); }
.light-table .second { --ink: #8fd3e8; }

.light-table > header { display: flex; align-items: center; gap: 0.4rem; }
.light-table h2 { flex: 1; min-width: 0; margin: 0; font-size: 1.4rem; font-weight: 500; line-height: 1; color: var(--amber); }
.light-table .zoomable-buttons { position: static; display: flex; gap: 2px; }
.light-table button:not(.primary, [role]) { border: 1px solid var(--edge); color: inherit; background: var(--panel); box-shadow: none; white-space: nowrap; }
.light-table button:not(.primary, [role]):hover:enabled { background: #4a2a18; }
.light-table button.primary { color: #2a1204; background: var(--amber); }

.letter { flex: none; display: inline-grid; place-items: center; width: 1.3rem; height: 1.3rem; border-radius: 50%; font: 700 0.78rem/1 var(--font-sans); color: #1a0d08; background: var(--ink); }
.letter.second { border-radius: 0.2rem; }

.glass { display: grid; grid-template-columns: repeat(var(--across), 1fr); place-items: center; gap: 0.5rem 0; padding: 0.6rem 0.3rem; border-radius: 0.5rem; background: radial-gradient(farthest-corner, #fffdf6 45%, #ecd9b8); box-shadow: inset 0 0 0.9rem #8a5a2466, 0 0 2.2rem #ffd9a030; }
.laid { display: flex; gap: 0.4rem; }
.laid .letter { box-shadow: 0 0 0 1px #1a0d08; }

/* Until a print is zoomed, a finger on it can scroll the table. */
.viewer { position: relative; width: var(--picture); aspect-ratio: 240 / 176; box-shadow: 0 1px 6px #3a200c99; cursor: crosshair; touch-action: pan-y; }
.viewer.zoomed { touch-action: none; }
.viewer:focus-visible { outline: 2px solid #a34e06; outline-offset: 2px; }
.viewer .window { position: absolute; inset: 0; overflow: hidden; }
.viewer canvas { position: absolute; max-width: none; height: auto; }

/* The spot is ringed in black and white, so that it shows on either. */
.spot { position: absolute; width: 15px; height: 15px; translate: -50% -50%; border: 2px solid white; border-radius: 50%; box-shadow: 0 0 0 2px black, inset 0 0 0 1px black; pointer-events: none; }

.readout { display: grid; grid-auto-flow: column; grid-auto-columns: minmax(0, 1fr); align-items: center; gap: 0.1rem 1.5rem; padding: 0.35rem 0.7rem; border: 1px solid var(--edge); border-radius: 0.5rem; font-variant-numeric: tabular-nums; white-space: nowrap; background: #0a0302; }
.readout p { display: flex; align-items: center; gap: 0.5rem; margin: 0; line-height: 1.5rem; }
.readout small { flex: 1; min-width: 0; overflow: hidden; text-overflow: ellipsis; font-size: 0.78rem; color: var(--dim); }
.readout .place small { text-align: end; }
.readout b { font-weight: 500; }
.reading b { font-size: 1.25rem; color: var(--ink); text-shadow: 0 0 0.6em color-mix(in srgb, var(--ink) 40%, transparent); }

.labels { display: grid; grid-template-columns: repeat(var(--across), minmax(0, 1fr)); gap: 0.5rem; }
.label { display: flex; flex-wrap: wrap; align-items: end; align-content: start; gap: 0.3rem 1rem; padding: 0.5rem 0.7rem; border: 1px solid var(--edge); border-radius: 0.5rem; background: var(--panel); }
.label h3 { flex-basis: 100%; display: flex; align-items: center; gap: 0.5rem; margin: 0; font: italic 1.05rem/1.2 var(--font-heading); }
.label dl { display: flex; gap: 1.1rem; margin: 0; white-space: nowrap; }
.label dt { font-size: 0.72rem; font-weight: 400; line-height: 1.2; color: var(--dim); }
.label dd { margin: 0; font-size: 1.05rem; line-height: 1.25; font-variant-numeric: tabular-nums; color: var(--ink); }
.label p { margin: 0; line-height: 2.15rem; color: var(--dim); }
.label .actions { display: flex; flex-wrap: wrap; gap: 0.3rem; margin-inline-start: auto; }
.label button { padding-inline: 0.5rem; font-size: 0.82rem; }

.notes { font-size: 0.78rem; line-height: 1.35; color: var(--dim); }
.notes p { margin: 0; }
.notes b { font-weight: 600; color: var(--cream); }

.choices { max-width: min(22rem, 94vw); border: 1px solid var(--edge); color: var(--cream); background: #24130b; }
.choices button { flex: none; height: auto; gap: 0.7rem; white-space: normal; }
.choices img { flex: none; width: 6rem; aspect-ratio: 240 / 176; margin-block: 0.2rem; }
.choices small { display: block; font-style: italic; color: var(--dim); }

/* In an upright window, the second print lies below the first. */
@media (max-aspect-ratio: 1) {
  dialog.light-table { --across: 1; --down: 2; --spare: 12.5rem; }
  dialog.light-table.alone { --down: 1; }
  .readout { grid-auto-flow: row; }
}

@media (max-width: 480px) {
  .light-table h2 { font-size: 1rem; }
  .light-table > header > button { padding-inline: 0.5rem; }
}
