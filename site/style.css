@import "stet/look";

@palette { color: #f59e42; gray: warm }

:root {
  --font-heading: "Iowan Old Style", Palatino, Georgia, serif;
  --cream: #f6dfc8;
  --amber: #ffc27d;
  --dim: #d1b298;
  --panel: #120705cc;
  --edge: #f6dfc826;
}

html, body { height: 100%; overflow: hidden; background: #0d0504; }

/* The canvas fills the window, and the tray is drawn wherever the stage is. */
#bench { position: fixed; inset: 0; width: 100%; height: 100%; touch-action: none; }
#stage { grid-area: stage; position: relative; pointer-events: none; }
#stage:not(:focus) > * { display: none; }
#stage svg { position: absolute; inset: 0; width: 100%; height: 100%; fill: none; stroke: white; filter: drop-shadow(0 0 1px black) drop-shadow(0 0 1px black); }
#stage p { position: absolute; inset: auto 0 0; width: fit-content; margin: 0 auto; padding: 0.1rem 0.6rem; border-radius: 0.4rem; font-size: 0.82rem; background: var(--panel); }

/* The dye's key lies on the tray's far rim, so nothing moves to make room for it. */
.dye-key { grid-area: stage; position: relative; place-self: start center; display: flex; gap: 0.7rem; margin: 0.3rem 0 0; padding: 0.1rem 0.6rem; border-radius: 0.4rem; font-size: 0.78rem; white-space: nowrap; background: var(--panel); pointer-events: none; }
.dye-key li { display: flex; align-items: center; gap: 0.3rem; margin: 0; }
.dye-key span { width: 0.75rem; height: 0.75rem; border-radius: 0.2rem; }

main {
  position: fixed;
  inset: 0;
  display: grid;
  grid-template:
    "header aside" 2.8rem
    "stage  aside" minmax(0, 1fr)
    "footer aside" auto
    / minmax(0, 1fr) clamp(15rem, 24vw, 24rem);
  gap: 0.3rem 1.25rem;
  padding: 0.6rem 1.25rem 0.75rem;
  color: var(--cream);
  user-select: none;
}

main > header { grid-area: header; position: relative; display: grid; place-items: center; pointer-events: none; }
main > header p { margin: 0; font: italic 1.15rem/1.15 var(--font-heading); text-align: center; }

main > footer { grid-area: footer; position: relative; display: flex; justify-content: center; gap: 0.6rem; }

aside { grid-area: aside; position: relative; display: flex; flex-direction: column; gap: 1rem; min-height: 0; }
h1 { margin: 0.6rem 0 0; font-size: 1.6rem; font-weight: 500; line-height: 1.1; color: var(--amber); }

/* Buttons */

.group { display: flex; gap: 2px; padding: 3px; border: 1px solid var(--edge); border-radius: 0.7rem; background: var(--panel); }
.steps { display: grid; grid-template-columns: 1fr 1fr; gap: 0.4rem; }

.control { padding-inline: 0.6rem; color: inherit; background: none; box-shadow: none; white-space: nowrap; }
.steps .control { min-height: 2.6rem; border: 1px solid var(--edge); background: var(--panel); }
.control:hover:enabled { background: #4a2a18; }
.control[aria-pressed="true"]:enabled { color: var(--amber); background: #573010; }
.control.next:enabled { color: #2a1204; background: var(--amber); }

.demonstration { display: flex; flex-wrap: wrap; align-items: center; gap: 0 0.5rem; font-size: 0.88rem; }
.demonstration small { margin: 0; color: var(--dim); }

/* The ledger */

.ledger { display: grid; gap: 0.15rem; margin: 0; font-size: 0.82rem; }
.ledger div { display: flex; justify-content: space-between; }
.ledger dt { font-size: inherit; font-weight: 400; color: var(--dim); }
.ledger dd { margin: 0; font-variant-numeric: tabular-nums; }

/* Prints hang from a line, each by a wooden peg. A row is as tall as its prints, where an auto one would shrink to a button's least height sooner than scroll. */

.prints { display: grid; grid-template-columns: 1fr 1fr; grid-auto-rows: max-content; align-content: start; min-height: 0; overflow: hidden auto; scrollbar-width: thin; }
.prints > p { grid-column: 1 / -1; margin: 0.5rem 0; padding-top: 0.8rem; border-top: 1px solid #a08462; font: italic 0.95rem var(--font-heading); color: var(--dim); }

.print { position: relative; display: block; padding: 1rem 0.4rem 0.4rem; color: var(--dim); text-align: center; align-self: start; outline-offset: -2px; }
.print::before { content: ""; position: absolute; inset: 0.5rem 0 auto; border-top: 1px solid #a08462; }
.print::after { content: ""; position: absolute; top: 0.1rem; left: calc(50% - 3px); width: 6px; height: 1.3rem; border-radius: 1px; background: #c9975a; box-shadow: 1px 1px 2px #000a; }
.print canvas { display: block; width: 100%; height: auto; box-shadow: 2px 4px 8px #000b; transform-origin: top; animation: swing 2.5s ease-out; }
.print small { display: block; margin-top: 0.25rem; font-size: 0.72rem; line-height: 1.2; color: inherit; }
.print .exposure { margin-top: 0.05rem; font-style: italic; opacity: 0.85; }

/* A tilted print is drawn smaller and lower, so that its corners cover no caption or neighbor. */
@keyframes swing {
  0% { rotate: 12deg; scale: 0.76; translate: 0 11%; opacity: 0; }
  25% { rotate: -6deg; scale: 0.86; translate: 0 6%; opacity: 1; }
  50% { rotate: 3deg; scale: 0.92; translate: 0 3%; }
  75% { rotate: -1deg; scale: 0.97; translate: 0 1%; }
}

@media (prefers-reduced-motion: reduce) {
  .print canvas { animation: none; }
}

/* A notice stays until it's dismissed, so it keeps clear of the tools. */
.toasts { width: min(15rem, 90vw); }

/* Where there's no room beside a tool's icon, its name goes under it. A finger gets no tooltip. */
@media (max-width: 960px) {
  main > footer { gap: 0.3rem; }
  .group { flex: auto; max-width: 16rem; }
  .group:has(> :only-child) { flex-grow: 0.3; }
  .group .control { flex: auto; flex-direction: column; gap: 0.1rem; height: auto; padding: 0.3rem 0.1rem; font-size: 0.7rem; }
  .group .control svg { font-size: 1rem; }
}

/* On a phone, or in any narrow window, the side panel goes under the tray. */
@media (max-aspect-ratio: 1), (max-width: 560px) {
  main {
    grid-template: "header" 4rem "stage" min(78vw, 52vh, 100vh - 15rem) "footer" auto "aside" minmax(0, 1fr) / minmax(0, 1fr);
    padding: 0.4rem 0.6rem;
  }

  main > header p { font-size: 1rem; }
  aside { gap: 0.6rem; padding-top: 0.3rem; }
  h1 { order: 1; margin: auto 0 0; font-size: 1rem; text-align: center; }
  .steps { grid-template-columns: repeat(4, 1fr); }
  .steps .control { flex-direction: column; gap: 0; height: auto; padding: 0.3rem 0; }
  .prints { grid-template-columns: repeat(3, 1fr); }
}

/* A phone or a short window scrolls the whole side panel, or the prints would get no room. */
@media (max-aspect-ratio: 1), (max-height: 600px) {
  aside { overflow-y: auto; }
  .prints { flex: none; }
}

/* The light table. The pictures are as wide as they can be, if they leave `--spare` of the window's height for the rest. */

dialog.light-table {
  --across: 2;
  --down: 1;
  --spare: 10.5rem;
  --width: min(100vw - 0.5rem, 110rem);
  --picture: max(min(6rem, 96px), min((var(--width) - 3rem) / var(--across) - 2.2rem, (100dvh - var(--spare) - var(--for-fingers, 0rem)) / var(--down) * 240 / 176));
  width: var(--width);
  max-width: none;
  max-height: calc(100dvh - 0.5rem);
  margin: auto;
  padding: 0.5rem 0.6rem;
  border: 1px solid var(--edge);
  color: var(--cream);
  background: #1a0d08;
  scrollbar-width: thin;
}

dialog.light-table[open] { display: grid; grid-template-columns: minmax(0, 1fr); grid-auto-rows: max-content; gap: 0.5rem; }
dialog.light-table.alone { --across: 1; }
.light-table > * { margin: 0; }
.light-table .first { --ink: var(--amber); }
.light-table .second { --ink: #8fd3e8; }

.light-table > header { display: flex; align-items: center; gap: 0.4rem; }
.light-table h2 { flex: 1; min-width: 0; margin: 0; font-size: 1.4rem; font-weight: 500; line-height: 1; color: var(--amber); }
.light-table .zoomable-buttons { position: static; display: flex; gap: 2px; }
.light-table button:not(.primary, .control, [role]) { border: 1px solid var(--edge); color: inherit; background: var(--panel); box-shadow: none; white-space: nowrap; }
.light-table button:not(.primary, .control, [role]):hover:enabled { background: #4a2a18; }
.light-table button.primary { color: #2a1204; background: var(--amber); }

.letter { flex: none; display: inline-grid; place-items: center; width: 1.3rem; height: 1.3rem; border-radius: 50%; font: 700 0.78rem/1 var(--font-sans); color: #1a0d08; background: var(--ink); }
.letter.second { border-radius: 0.2rem; }

.glass { display: grid; grid-template-columns: repeat(var(--across), 1fr); place-items: center; gap: 0.5rem 0; padding: 0.6rem 0.3rem; border-radius: 0.5rem; background: radial-gradient(farthest-corner, #fffdf6 45%, #ecd9b8); box-shadow: inset 0 0 0.9rem #8a5a2466, 0 0 2.2rem #ffd9a030; }
.laid { display: flex; gap: 0.4rem; }
.laid .letter { box-shadow: 0 0 0 1px #1a0d08; }

/* Until a print is zoomed, a finger on it can scroll the table. */
.viewer { position: relative; width: var(--picture); aspect-ratio: 240 / 176; box-shadow: 0 1px 6px #3a200c99; cursor: crosshair; touch-action: pan-y; }
.viewer.zoomed { touch-action: none; }
.viewer:focus-visible { outline: 2px solid #a34e06; outline-offset: 2px; }
.viewer .window { position: absolute; inset: 0; overflow: hidden; }
.viewer canvas { position: absolute; max-width: none; height: auto; }

/* The spot and its line are in black and white, so that they show on either. The red tells the spot from a key's ring. */
.track { position: absolute; background: repeating-linear-gradient(var(--way), white 0 5px, black 0 10px); pointer-events: none; }
.track.across { --way: to right; inset-inline: 0; height: 1px; margin-top: -0.5px; }
.track.down { --way: to bottom; inset-block: 0; width: 1px; margin-left: -0.5px; }
.spot { position: absolute; width: 15px; height: 15px; translate: -50% -50%; border: 2px solid #f0401c; border-radius: 50%; box-shadow: 0 0 0 1.5px white, 0 0 0 3px black; pointer-events: none; }

.readout { display: grid; grid-auto-flow: column; grid-auto-columns: minmax(0, 1fr); align-items: center; gap: 0.1rem 1.5rem; padding: 0.35rem 0.7rem; border: 1px solid var(--edge); border-radius: 0.5rem; font-variant-numeric: tabular-nums; white-space: nowrap; background: #0a0302; }
.readout p { display: flex; align-items: center; gap: 0.5rem; margin: 0; line-height: 1.5rem; }
.readout small { min-width: 0; overflow: hidden; text-overflow: ellipsis; font-size: 0.78rem; color: var(--dim); }
.readout b { font-weight: 500; }
.reading b { font-size: 1.25rem; color: var(--ink); text-shadow: 0 0 0.6em color-mix(in srgb, var(--ink) 40%, transparent); }

.labels { display: grid; grid-template-columns: repeat(var(--across), minmax(0, 1fr)); gap: 0.5rem; }
.label { display: flex; flex-wrap: wrap; align-items: end; align-content: start; gap: 0.3rem 1rem; padding: 0.5rem 0.7rem; border: 1px solid var(--edge); border-radius: 0.5rem; background: var(--panel); }
.label h3 { flex-basis: 100%; display: flex; align-items: center; gap: 0.5rem; margin: 0; font: italic 1.05rem/1.2 var(--font-heading); }
.label dl { display: flex; gap: 1.1rem; margin: 0; white-space: nowrap; }
.label dt { font-size: 0.72rem; font-weight: 400; line-height: 1.2; color: var(--dim); }
.label dd { margin: 0; font-size: 1.05rem; line-height: 1.25; font-variant-numeric: tabular-nums; color: var(--ink); }
.label p { margin: 0; line-height: 2.15rem; color: var(--dim); }
.label .actions { display: flex; flex-wrap: wrap; gap: 0.3rem; margin-inline-start: auto; }
.label button { padding-inline: 0.5rem; font-size: 0.82rem; }

.graph { display: grid; grid-template: "header header" auto "scale plot" minmax(6.5rem, 1fr) ". ends" auto / auto minmax(0, 1fr); gap: 0.15rem 0.4rem; padding: 0.4rem 0.7rem 0.25rem; border: 1px solid var(--edge); border-radius: 0.5rem; font-size: 0.72rem; font-variant-numeric: tabular-nums; color: var(--dim); background: #0a0302; }
.graph header { grid-area: header; display: flex; flex-wrap: wrap; align-items: center; justify-content: space-between; gap: 0.3rem 1rem; margin-bottom: 0.45rem; }
.graph .group { flex: none; padding: 2px; color: var(--cream); }
.graph .group .control { height: 1.6rem; min-height: 0; padding: 0 0.7rem; font-size: 0.82rem; }
.legend { display: flex; flex-wrap: wrap; gap: 0 0.9rem; margin: 0; padding: 0; }
.legend li { display: flex; align-items: center; gap: 0.35rem; margin: 0; }
.legend svg { width: 28px; height: 6px; }
.graph .scale { grid-area: scale; display: flex; flex-direction: column; justify-content: space-between; text-align: end; line-height: 0; }
.graph .ends { grid-area: ends; padding-top: 0.15rem; display: flex; justify-content: space-between; }
.plot { grid-area: plot; width: 100%; height: 0; min-height: 100%; overflow: visible; }
.plot * { vector-effect: non-scaling-stroke; }
.plot .rule { stroke: var(--edge); }
.plot .mark { stroke: #ff6a47; stroke-width: 1.5; }
.plot .dot { stroke: var(--ink); stroke-width: 9; stroke-linecap: round; }
.plot .second .dot { stroke-width: 7; stroke-linecap: square; }

/* Silver is thick and light is thin. The first print's curves are whole, and the second's are broken. */
.curve { fill: none; stroke: var(--ink); stroke-linejoin: round; }
.curve.silver { stroke-width: 2.5; }
.curve.light { stroke-width: 1; }
.second .curve.silver { stroke-dasharray: 8 4; }
.second .curve.light { stroke-width: 1.5; stroke-dasharray: 1.5 3; }

.notes { font-size: 0.78rem; line-height: 1.35; color: var(--dim); }
.notes p { display: inline; margin: 0 0.3em 0 0; }
.notes b { font-weight: 600; color: var(--cream); }

.choices [role="menu"] { max-width: min(22rem, 94vw); color: var(--cream); background: #24130b; }
.choices button { flex: none; height: auto; gap: 0.7rem; white-space: normal; color: inherit; }
.choices button:focus { background: #4a2a18; }
.choices img { flex: none; width: 6rem; aspect-ratio: 240 / 176; margin-block: 0.2rem; }
.choices small { display: block; font-style: italic; color: var(--dim); }

/* In an upright window, the second print lies below the first. */
@media (max-aspect-ratio: 1) {
  dialog.light-table { --across: 1; --down: 2; --spare: 12.5rem; }
  dialog.light-table.alone { --down: 1; }
  .readout { grid-auto-flow: row; }
  .readout p > :last-child { margin-inline-start: auto; }
}

/* A large window shows it all at once. A print that lies alone has the rest beside it. */
@media (min-aspect-ratio: 1) and (min-width: max(1000px, 62.5em)) and (min-height: max(660px, 41.25em)) {
  dialog.light-table { --spare: 27rem; --width: min(100vw - 2rem, 110rem); padding: 0.7rem 0.9rem; }
  dialog.light-table[open] { grid-template: "header header" "glass glass" "labels labels" "readout graph" "notes notes" / 19rem minmax(0, 1fr); grid-template-rows: repeat(5, max-content); }
  dialog.light-table.alone { --spare: 18rem; }
  dialog.light-table.alone[open] { grid-template: "header header" max-content "glass labels" max-content "glass readout" max-content "glass notes" 1fr "graph graph" max-content / minmax(0, 1fr) 19rem; }
  .alone .viewer { max-width: calc(var(--width) - 24.5rem); }
  .light-table > header { grid-area: header; }
  .glass { grid-area: glass; }
  .labels { grid-area: labels; }
  .readout { grid-area: readout; grid-auto-flow: row; align-content: space-evenly; gap: 0.4rem; }
  .readout p > :last-child { margin-inline-start: auto; }
  .graph { grid-area: graph; }
  .notes { grid-area: notes; }
  .alone .notes { display: grid; align-content: start; gap: 0.5rem; padding: 0.2rem; }
}

/* This goes by pixels alone, so that a larger font never makes the readings smaller. */
@media (min-aspect-ratio: 1) and (min-width: 1000px) and (min-height: 660px) {
  .reading b { font-size: 1.6rem; }
}

/* Buttons are taller on a touch screen. */
@media (pointer: coarse) {
  dialog.light-table { --for-fingers: 1.5rem; }
}

@media (max-width: 480px) {
  .light-table h2 { font-size: 1rem; }
  .light-table > header > button { padding-inline: 0.5rem; }
}

@media (max-width: 370px) {
  .light-table h2 { display: none; }
  .light-table .zoomable-buttons { flex: 1; }
}

/* A larger font. This query holds just when the browser's font is above 16 pixels, and the ems within it measure the window by that font. No rule here sizes any words, so they all grow with the font, while the gaps don't. slow/large_fonts.py checks it. */

@media (width < calc((1em - 16px) * 100000)) {
  /* The advice and the tools keep their heights as their words change, or the tray would move under the hand. */
  main {
    --advice: 2.8rem;
    --panel-width: min(clamp(15rem, 24vw, 24rem), max(260px, 32vw));
    grid-template-rows: min(var(--advice), 27vh) minmax(0, 1fr) auto;
    grid-template-columns: minmax(0, 1fr) var(--panel-width);
    gap: 5px 20px;
    padding: 10px 20px 12px;
  }

  main > header { align-content: safe center; overflow: hidden auto; scrollbar-width: thin; pointer-events: auto; }
  main > footer { gap: 5px; }
  aside { gap: 16px; }
  .steps { gap: 6px; }
  .steps .control { padding-inline: 0; }
  .ledger div { flex-wrap: wrap; gap: 0 0.5rem; }
  .ledger dd { margin-inline-start: auto; }
  .prints { grid-template-columns: repeat(2, minmax(0, 1fr)); }
  .print { padding-inline: 6px; }
  .dye-key { flex-wrap: wrap; justify-content: center; gap: 0 8px; padding-inline: 6px; }
  .dye-key, #stage p { line-height: 1.2; }
  .toasts { width: min(var(--panel-width), 90vw); }

  /* Names go under their icons, and then the whole panel scrolls. */
  @media (max-width: 64em) {
    .group { flex: auto; max-width: none; }
    .group:has(> :only-child) { flex-grow: 0.3; }
    .group .control { flex: auto; flex-direction: column; gap: 2px; height: auto; min-height: 44px; padding: 4px 2px; line-height: 1.2; }
  }

  @media (max-width: 48em) {
    .steps .control { flex-direction: column; gap: 0; height: auto; padding: 4px 0; line-height: 1.2; }
  }

  @media (max-width: 50em), (max-height: 37.5em) {
    aside { overflow-y: auto; scrollbar-width: thin; }
    .prints { flex: none; }
  }

  /* The tools run under the side panel too, and a notice stays above them. */
  @media (max-width: 45em) {
    main { grid-template-areas: "header aside" "stage aside" "footer footer"; }
    .toasts { margin-bottom: 3rem; }
  }

  /* The advice takes more lines, and scrolls if it can't have them. */
  @media (max-width: 42em) { main { --advice: 4.1rem; } }

  @media (max-width: 31em) {
    main { --advice: 5.4rem; }
    .dye-key li { flex-direction: column-reverse; gap: 0; }
    .dye-key span { width: 100%; height: 6px; }
  }

  /* In a narrow window, the tray shrinks to leave the panel room for a print. `--tools` and `--print` are about as high as those are. */
  @media (max-aspect-ratio: 1), (max-width: 560px) {
    main {
      --advice: 3.6rem;
      --tools: 3rem;
      --print: calc(25vw + 8rem);
      --panel-width: 15rem;
      grid-template:
        "header" min(var(--advice), 17vh)
        "stage" clamp(max(80px, 21vh), 100vh - var(--advice) - var(--tools) - var(--print), min(78vw, 52vh))
        "footer" auto
        "aside" minmax(0, 1fr)
        / minmax(0, 1fr);
      padding: 6px 10px;
    }

    aside { gap: 10px; padding-top: 0; }
    .prints { grid-template-columns: repeat(3, minmax(0, 1fr)); }
    .toasts { margin-bottom: 0; }

    @media (max-width: 21em) {
      main { --tools: 5.5rem; --print: calc(37vw + 7rem); }
      main > footer { flex-wrap: wrap; }
      main > footer .group:first-child { flex-basis: 100%; }
      .steps { grid-template-columns: 1fr 1fr; }
      .prints { grid-template-columns: repeat(2, minmax(0, 1fr)); }
    }

    @media (max-width: 15em) { main { --advice: 4.7rem; } }
    @media (max-height: 480px) { .prints { grid-template-columns: repeat(auto-fill, minmax(3.9rem, 1fr)); } }
  }

  /* Where the window is low, the buttons do without their icons. */
  @media (max-height: 15em), (max-width: 21em) and (max-height: 28em) {
    .steps .control, main > footer .group .control { min-height: 36px; }
    .steps svg, main > footer svg { display: none; }
  }

  /* Questions and the light table wrap. */
  dialog.confirm button { max-width: 100%; white-space: normal; }
  dialog.light-table { padding: 8px 10px; }
  .light-table > header { flex-wrap: wrap; justify-content: end; gap: 6px; }
  .light-table h2 { min-width: max-content; }
  .labels { grid-template-columns: repeat(auto-fit, minmax(min(100%, max(15rem, 100% / var(--across) - 1rem)), 1fr)); }
  .label dl { flex-wrap: wrap; row-gap: 0.3rem; }
  .choices img { width: 96px; }

  @media (max-width: 35em) { .readout { grid-auto-flow: row; } }
}
