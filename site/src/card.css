.pack { position: relative; grid-area: card; align-self: start; max-height: 100%; overflow-y: auto; padding: 0.7rem 0.8rem; }
.pack p { margin: 0; }
header { display: flex; justify-content: space-between; align-items: center; }
h2 { margin: 0; font: 600 1.25rem var(--font-heading); }
.fold { display: none; margin-inline: 0.5rem auto; }

.figure { min-height: 3.5rem; padding-top: 0.35rem; font-size: 0.72rem; color: var(--faded); }
.pips { display: flex; gap: 0.3rem; margin-bottom: 0.15rem; }
.pips i { width: 1.05rem; height: 1.05rem; border-radius: 50%; border: 1.5px dotted var(--faded); }
.pips .cast { border-color: white; background: radial-gradient(var(--gold) 18%, white 30%, rgb(255 255 255 / 0.5)); }
.bar { display: flex; height: 0.5rem; margin: 0.2rem 0 0.3rem; border-radius: 1rem; overflow: hidden; }
.bar i, .feelings i { background: currentColor; }
.pups { color: var(--gold); }
.babysitters { color: #9fd8c4; }
.hunters { color: #e0b48c; }
.carried, .hunger { color: #ff8078; }
.heat { color: #ffc145; }
.fatigue { color: #9db4ff; }

.dogs { display: grid; grid-template-columns: 1fr 1fr; gap: 3px; margin: 0; padding: 0; list-style: none; }
.dogs li { margin: 0; }
.dog { display: grid; grid-template-columns: 1fr auto; gap: 0; width: 100%; padding: 0.2rem 0.45rem; border-radius: 7px; font-size: 0.78rem; line-height: 1.25; text-align: start; background: rgb(255 244 222 / 0.1); }
.dog:hover { outline: 1px solid var(--faded); }
.dog small, .doing { font-size: 0.7rem; color: var(--faded); }
.dog.asleep, .dog.soothed { background: transparent; color: var(--faded); }
.dog.soothed .doing { color: var(--cream); font-style: italic; }
.dog.keen .doing, .dog.hunting .doing, .dog.sharing .doing { color: var(--gold); }
.dog.voted { background: var(--cream); color: var(--earth); --faded: #6b5138; }
.feelings { grid-area: 1 / 2 / 3; display: flex; align-items: end; gap: 2px; height: 1.6rem; align-self: center; }
.feelings i { width: 4px; min-height: 2px; border-radius: 2px; }
.key { display: flex; justify-content: end; gap: 0.7rem; padding-top: 0.3rem; font-size: 0.7rem; }

@media (max-width: 700px), (max-height: 520px) {
  .fold { display: inline-flex; }
  .pack:not(.open) :is(.dogs, .key) { display: none; }
}

@media (max-width: 700px) {
  .pack { padding-block: 0.4rem; }
  .dogs { grid-template-columns: repeat(auto-fill, minmax(8rem, 1fr)); }
}

/* On a small phone that's on its side, the folded card stops short of the den in the middle. */
@media (min-width: 480px) and (max-width: 700px) and (max-height: 520px) {
  .pack:not(.open) { width: calc(50vw - 2rem); }
  h2 { font-size: 1rem; line-height: 1.1; }
  header button { flex: none; padding-inline: 0.35rem; }
  .fold { margin-inline-start: 0.2rem; }
  .news { font-size: 0.8rem; }
}
