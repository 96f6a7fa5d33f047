@import "stet/look";

@palette { color: #f0b95a; gray: warm }

:root {
  --font-heading: "Iowan Old Style", Palatino, Georgia, serif;
  --cream: #fff4de;
  --faded: #d9c3a3;
  --gold: #ffd166;
  --earth: #2b1b13;
}

html, body { margin: 0; height: 100%; overflow: hidden; background: var(--earth); }

/* The panels share a grid, so they keep clear of each other however large the buttons and the text are. */
main {
  position: fixed; inset: 0; color: var(--cream); user-select: none;
  display: grid; gap: 0.5rem; padding: 0.75rem;
  grid-template: "masthead card" auto "notebook card" minmax(0, 1fr) "toolbar toolbar" auto / minmax(0, 1fr) 18.5rem;
}

canvas { position: absolute; inset: 0; width: 100%; height: 100%; touch-action: none; cursor: grab; outline-offset: -3px; }
canvas.tickle { cursor: url(/feather.svg) 2 2, pointer; }
canvas.soothe { cursor: pointer; }

.glass { background: rgb(43 27 19 / 0.93); border-radius: 14px; box-shadow: 0 4px 18px rgb(40 20 5 / 0.3); }
.glass button:is([aria-pressed="true"], [aria-expanded="true"]) { background: var(--gold); color: var(--earth); }
.notice { position: absolute; top: 45%; left: 50%; translate: -50%; padding: 1rem 1.5rem; }

.toolbar { position: relative; grid-area: toolbar; display: grid; grid-template-columns: minmax(0, 1fr); place-items: end center; gap: 0.5rem; pointer-events: none; }
.toolbar > div { display: flex; gap: 0.2rem; max-width: 100%; padding: 0.35rem; pointer-events: auto; }
.toolbar hr { width: 1px; height: auto; margin: 0.3rem; border: 0; background: rgb(255 244 222 / 0.2); }
.toolbar p { margin: 0; padding: 0.3rem 0.9rem; border-radius: 14px; text-align: center; background: rgb(43 27 19 / 0.72); }
.toolbar p.remark { background: var(--cream); color: var(--earth); font-weight: 600; }

.masthead { position: relative; grid-area: masthead; justify-self: start; display: grid; grid-template-columns: auto auto; align-items: baseline; justify-content: space-between; column-gap: 1rem; padding: 0.5rem 0.9rem; pointer-events: none; }
.masthead h1 { margin: 0; font: 600 1.35rem var(--font-heading); }
.masthead p { margin: 0; font-size: 0.8rem; font-variant-numeric: tabular-nums; }
.masthead .clock { min-width: 6.2rem; text-align: end; color: var(--gold); }
.masthead .census { grid-column: 1 / 3; color: var(--faded); }

.help { color: var(--cream); background: var(--earth); }
.help p { color: inherit; }
.help h2 { font: 600 1.5rem var(--font-heading); outline: none; }
.thresholds { display: flex; justify-content: space-around; padding: 0; list-style: none; }
.thresholds li { margin: 0; text-align: center; }
.thresholds b { display: block; font: 2rem/1.1 var(--font-heading); color: var(--gold); }

.zoom { position: absolute; inset: 0; pointer-events: none; }
.zoom button { pointer-events: auto; }

/* Where the toolbar is as wide as the window, the zoom buttons move up out of its way. They keep half a rem from their box's corner. */
@media (max-width: 920px) {
  main { grid-template: "masthead card" auto "notebook card" minmax(0, 1fr) "notebook zoom" auto "toolbar toolbar" auto / minmax(0, 1fr) 18.5rem; }
  .zoom { position: relative; grid-area: zoom; place-self: end; width: 7rem; height: 2.5rem; margin: 0 -0.5rem -0.5rem 0; }
}

@media (max-width: 760px) {
  .toolbar .label { display: none; }
  .toolbar [aria-pressed="true"] .label { display: inline; }
}

@media (max-width: 700px) {
  main { padding: 0.5rem 0.5rem 0.75rem; grid-template: "masthead" auto "card" minmax(0, 1fr) "zoom" auto "toolbar" auto / minmax(0, 1fr); }
  main:has(.notebook) .pack { display: none; }
  .masthead { justify-self: stretch; padding-block: 0.25rem; }
}

/* A small phone on its side has no height to spare, so there the card goes beside the zoom buttons. */
@media (min-width: 480px) and (max-width: 700px) and (max-height: 520px) {
  main { grid-template: "masthead masthead" auto "card zoom" minmax(0, 1fr) "toolbar toolbar" auto / minmax(0, 1fr) auto; }
  .toolbar p { font-size: 0.875rem; }
}

/* Room is kept for a remark of two lines, or the zoom buttons would jump as remarks come and go. */
@media (max-width: 560px) {
  .toolbar { grid-template-rows: minmax(calc(2lh + 0.6rem), auto) auto; }
}

/* The buttons share what width there is. */
@media (max-width: 560px) {
  .toolbar > div { gap: 0; }
  .toolbar button { flex: 0 1 auto; width: 2.75rem; min-width: 0; padding-inline: 0; }
}

@media (min-width: 381px) and (max-width: 560px) {
  .toolbar [aria-pressed="true"]:has(.label) { flex: none; width: auto; padding-inline: 0.3rem; }
}

@media (max-width: 380px) {
  .toolbar [aria-pressed="true"] .label { display: none; }
}
