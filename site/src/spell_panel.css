fieldset { min-width: 0; margin: 0; padding: 0; border: 0; gap: 0.4rem }
legend { margin: 0 0 0.4rem; padding: 0; color: var(--cream); font: italic 1.05rem var(--font-heading) }

button {
  display: flex;
  align-items: center;
  justify-content: center;
  gap: 0.25rem;
  min-height: 2.6rem;
  border: 2px solid transparent;
  border-radius: 10px;
  background: var(--raised);
  color: var(--rhyme);
  font: bold 1.2rem var(--font-heading);
  white-space: nowrap;
  cursor: pointer;
  transition: background-color 120ms, translate 120ms;
}

.groups { --portrait-size: 1.7rem; display: flex; flex-flow: row wrap }
.groups button { width: auto; padding: 0 0.4rem 0 0.6rem }
.groups button:hover { border-color: var(--rhyme) }
.groups [aria-pressed="true"] { background: var(--rhyme); color: var(--ink) }

.endings { display: grid; grid-template-columns: repeat(4, 1fr) }
.endings button { padding: 0; box-shadow: 0 3px 0 rgb(0 0 0 / 0.35) }
.endings button:active { translate: 0 2px }
.endings [aria-disabled="true"], .endings:disabled button { opacity: 0.35; box-shadow: none; cursor: default }

@media (hover: hover) {
  .endings:enabled [aria-disabled="false"]:hover { background: var(--rhyme); color: var(--ink) }
}

.inventory { display: grid; gap: 0.15rem; margin: 0; padding: 0.7rem 0 0; border-top: 1px solid var(--raised); list-style: none }
.inventory li { display: flex; align-items: center; gap: 0.6rem; margin: 0; padding: 0.2rem 0.3rem; border-radius: 10px }
.inventory .chosen { background: color-mix(in srgb, var(--rhyme) 12%, transparent) }
.inventory div { line-height: 1.2 }
.inventory i { font-family: var(--font-heading) }
.inventory small { display: block; color: var(--faded); font-size: 0.76rem }

@media (max-width: 50rem) {
  .endings { grid-template-columns: repeat(6, 1fr); gap: 0.3rem }
  button { font-size: 1.05rem }
}
