.choices { display: grid; grid-template-columns: repeat(5, minmax(0, 1fr)); gap: 0.2rem }

label {
  position: relative;
  display: flex;
  flex-direction: column;
  align-items: center;
  gap: 0.15rem;
  margin: 0;
  padding: 0.3rem 0 0.2rem;
  border: 2px solid transparent;
  border-radius: 12px;
}

label:has(:checked) { border-color: var(--gold); background: var(--raised) }
label:has(:focus-visible) { outline: 2px solid var(--cream) }
@media (hover: hover) { label:hover { background: var(--raised) } }

input { position: absolute; inset: 0; z-index: 1; width: 100%; height: 100%; margin: 0; opacity: 0; cursor: pointer }

b { font: bold 1.1rem/1.2 var(--font-heading) }
label :global(b) { font-size: 0.92rem }

.swatch {
  display: grid;
  flex: none;
  place-items: center;
  width: var(--portrait-size, 2.5rem);
  height: var(--portrait-size, 2.5rem);
  border-radius: 22%;
}

.ground-floor { background: var(--floor) }
.ground-wall { background: repeating-linear-gradient(transparent 0 calc(25% - 1px), rgb(0 0 0 / 0.3) 0 25%) var(--wall) }
.ground-water { background: #3f9fc4 }
.eraser { background: var(--accent) }
.figure { stroke: var(--ink); stroke-width: 3; stroke-linecap: round; stroke-linejoin: round }

.legend { display: flex; align-items: baseline; justify-content: space-between; margin: 0 0 -0.4rem; font: italic 1.05rem var(--font-heading) }
small { color: var(--faded); font: 0.8rem var(--font-sans) }

.endings { display: grid; grid-template-columns: repeat(6, minmax(0, 1fr)); gap: 0.25rem; width: auto; margin: 0; padding: 0; border: 0; background: none; box-shadow: none; overflow: visible }
.endings :global([role="tab"]) { height: auto; min-height: 0; margin: 0; padding: 0; border: 0; border-radius: 10px; box-shadow: none }

.endings span {
  flex: 1;
  border-radius: 10px;
  background: var(--raised);
  color: var(--rhyme);
  font: bold 1rem/2.2rem var(--font-heading);
  text-align: center;
}

.endings :global([aria-selected="true"]) span { background: var(--rhyme); color: var(--ink) }
.nouns { margin: 0; padding: 0 }

.meaning { display: flex; align-items: center; gap: 0.6rem; padding: 0.7rem 0.3rem 0; border-top: 1px solid var(--raised); line-height: 1.2 }
.meaning i { font-family: var(--font-heading) }
.meaning small { display: block }

@media (max-width: 50rem) {
  .choices { --portrait-size: 2rem }
  .endings span { line-height: 2rem }
  input { scroll-margin-bottom: 3.5rem }

  /* What the chosen noun does stays in sight, however far down the palette goes. */
  .meaning { --portrait-size: 2rem; position: sticky; bottom: 0; z-index: 2; margin-bottom: -0.3rem; padding-block: 0.3rem; background: var(--panel) }
}
