.tag { position: absolute; top: 0; left: 0; margin: 0; padding: 0 0.6rem; border-radius: 1rem; white-space: nowrap; pointer-events: none; }
.covered { visibility: hidden; }
.name-tag { font: italic 0.9rem/1.5 var(--font-heading); background: rgb(43 27 19 / 0.6); }
.dog-tag { font-size: 0.78rem; line-height: 1.6; background: var(--earth); box-shadow: 0 0 0 1px var(--cream); }

/* Its point picks out one dog from a crowd. */
.dog-tag::after { content: ""; position: absolute; top: 100%; left: calc(50% - 5px); border: 5px solid transparent; border-top: 7px solid var(--cream); }
