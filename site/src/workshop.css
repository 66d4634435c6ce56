h2 { margin: 0; font: bold 1.55rem/1.15 var(--font-heading) }

/* These insets are the wall that's drawn around the room. */
.squares {
  position: absolute;
  inset: calc(100% * 40 / 560) calc(100% * 20 / 840) calc(100% * 20 / 560);
  display: grid;
  grid-template: repeat(5, minmax(0, 1fr)) / repeat(8, minmax(0, 1fr));
  gap: 0;
  touch-action: manipulation;
  -webkit-tap-highlight-color: transparent;
}

.squares button {
  width: 100%;
  min-width: 0;
  height: 100%;
  min-height: 0;
  border-radius: 10%;
  box-shadow: inset 0 0 0 1px rgb(255 255 255 / 0.14);
  cursor: pointer;
}

.squares button:focus-visible { z-index: 1; outline: 3px solid var(--gold); outline-offset: -1px; box-shadow: inset 0 0 0 4px var(--ink) }
@media (hover: hover) { .squares button:hover { background: rgb(255 255 255 / 0.22) } }

.tip { color: var(--faded) }

.tools { display: grid; grid-template-columns: repeat(3, minmax(0, 1fr)); gap: 0.4rem }
