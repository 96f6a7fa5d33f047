@import "stet/look";

@palette { color: #f0b95a; gray: warm }

:root {
  --font-heading: "Iowan Old Style", Palatino, Georgia, serif;
  --cream: #fff4de;
  --faded: #d9c3a3;
  --gold: #ffd166;
  --earth: #2b1b13;
}

html, body { margin: 0; height: 100%; overflow: hidden; background: var(--earth); }
main { position: fixed; inset: 0; color: var(--cream); user-select: none; }

canvas { position: absolute; inset: 0; width: 100%; height: 100%; touch-action: none; cursor: grab; outline-offset: -3px; }
canvas.feather { cursor: url(/feather.svg) 2 2, pointer; }

.glass { background: rgb(43 27 19 / 0.93); border-radius: 14px; box-shadow: 0 4px 18px rgb(40 20 5 / 0.3); }
.glass button[aria-pressed="true"] { background: var(--gold); color: var(--earth); }
.notice { position: absolute; top: 45%; left: 50%; translate: -50%; padding: 1rem 1.5rem; }

.toolbar { position: absolute; inset: auto 0.5rem 0.75rem; display: grid; justify-items: center; gap: 0.5rem; pointer-events: none; }
.toolbar > div { display: flex; gap: 0.2rem; padding: 0.35rem; pointer-events: auto; }
.toolbar hr { width: 1px; height: auto; margin: 0.3rem; border: 0; background: rgb(255 244 222 / 0.2); }
.toolbar p { margin: 0; padding: 0.3rem 0.9rem; border-radius: 14px; text-align: center; background: rgb(43 27 19 / 0.72); }
.toolbar p.remark { background: var(--cream); color: var(--earth); font-weight: 600; }
