.heading {
  grid-area: heading;
  display: grid;
  grid-template-columns: minmax(0, 1fr) auto auto;
  align-items: end;
  gap: 0 0.3rem;
}

h2 { grid-area: 1 / 1; margin: 0; color: var(--faded); font: 600 0.72rem/1.6 var(--font-sans); letter-spacing: 0.1em; text-transform: uppercase }
.heading button { grid-row: 1 / 3 }
.heading small { grid-area: 3 / 1 / auto / -1; color: var(--alarm) }

input {
  grid-area: 2 / 1;
  width: 100%;
  height: 2rem;
  min-height: 0;
  padding: 0 0.5rem;
  border-radius: 8px;
  font: bold 1.3rem var(--font-heading);
}

/* These insets are the wall that's drawn around the room. */
.squares {
  position: absolute;
  inset: calc(100% * 40 / 560) calc(100% * 20 / 840) calc(100% * 20 / 560);
  display: grid;
  grid-template: repeat(5, minmax(0, 1fr)) / repeat(8, minmax(0, 1fr));
  gap: 0;
  touch-action: manipulation;
  -webkit-tap-highlight-color: transparent;
}

.squares button {
  width: 100%;
  min-width: 0;
  height: 100%;
  min-height: 0;
  border-radius: 10%;
  box-shadow: inset 0 0 0 1px rgb(255 255 255 / 0.14);
  cursor: pointer;
}

.squares button:focus-visible { z-index: 1; outline: 3px solid var(--gold); outline-offset: -1px; box-shadow: inset 0 0 0 4px var(--ink) }
@media (hover: hover) { .squares button:hover { background: rgb(255 255 255 / 0.22) } }

.tip { color: var(--faded) }
.passed { color: var(--gold) }
.refused { color: var(--alarm) }

.tools { display: grid; grid-template-columns: repeat(3, minmax(0, 1fr)); gap: 0.4rem }

@media (max-width: 50rem) {
  h2 { align-self: center }
  .heading button { grid-row: 1; height: 2rem; min-height: 0; padding-inline: 0.4rem }
  input { grid-column: 1 / -1; font-size: 1.1rem }
}

/* On a phone the tools take one row, so that the palette stays near the room. */
@media (max-width: 50rem) {
  .tools { grid-template-columns: repeat(6, minmax(0, 1fr)); gap: 0.25rem }
  .tools button { flex-direction: column; gap: 0.1rem; height: auto; padding: 0.35rem 0; font-size: 0.78rem }
}
