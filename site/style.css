@import "stet/look";

@palette { color: #f0b95a; gray: warm }

html, body { margin: 0; height: 100%; overflow: hidden; background: #2a1d14; }
main { position: fixed; inset: 0; }
canvas { position: absolute; inset: 0; width: 100%; height: 100%; touch-action: none; }
.notice { position: absolute; inset: 45% 1rem auto; text-align: center; }
.pause { position: absolute; left: 0.5rem; bottom: 0.5rem; }
