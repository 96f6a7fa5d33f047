/* It stops short of the middle of the window, where the watched den and its tags are. */
.notebook { position: relative; grid-area: notebook; align-self: start; width: clamp(19rem, 50vw - 8rem, 27rem); max-height: 100%; overflow-y: auto; padding: 0.6rem 0.8rem; font-size: 0.78rem; line-height: 1.25; container-type: inline-size; }
h2 { margin: 0; font: 600 1.1rem/1.3 var(--font-heading); }
p { margin: 0; }
small { font-size: 0.7rem; white-space: nowrap; }
small, .none-yet, .diary li { color: var(--faded); }

.scores { overflow: visible; border: 0; background: none; }
.scores :global(table) { width: 100%; min-width: 0; table-layout: fixed; font-size: inherit; font-variant-numeric: tabular-nums; }
.scores :global(tr) { --row-background: transparent; background: none; }
.scores :global(:is(th, td)) { position: static; height: auto; padding: 0.15rem 0.5rem 0.15rem 0; border: 0; background: none; box-shadow: none; color: inherit; font-size: inherit; line-height: inherit; white-space: normal; }
.scores :global(th) { color: var(--faded); }
.scores :global(th:first-child) { width: 9.2rem; }
.track { height: 4px; margin-top: 1px; border-radius: 2px; overflow: hidden; background: rgb(255 244 222 / 0.14); }
.track :global(i) { display: block; height: 100%; }

header { display: flex; flex-wrap: wrap; justify-content: space-between; align-items: baseline; column-gap: 0.8rem; margin-top: 0.5rem; }
.verdict { color: var(--cream); }
.total, .hunt { color: var(--gold); }
.diary { margin: 0; padding: 0; list-style: none; }
.diary li { margin: 0.2rem 0 0; padding-top: 0.2rem; border-top: 1px solid rgb(255 244 222 / 0.14); }
.diary p:not(.verdict) { font-size: 0.72rem; }

@container (max-width: 23rem) {
  .scores :global(th:first-child) { width: 5rem; }
  small { display: block; }
}

/* With no room beside the card, it takes the card's place. style.css hides that. */
@media (max-width: 700px) {
  .notebook { grid-area: card; width: auto; }
}
