.page {
  /* The board is as wide as it can be while the whole game still fits the window's height. */
  --board-width: max(30rem, (100dvh - 12.5rem) * 1.5);
  max-width: calc(var(--board-width) + 26.5rem);
  margin-inline: auto;
  padding: 0 1.5rem 1rem;
  background: none;
  color: inherit;
  outline: none;
}

.masthead { display: flex; flex-wrap: wrap; align-items: center; justify-content: space-between; padding-block: 0.5rem }
nav { display: flex; gap: 0.2rem }
h1 { margin: 0; font: italic bold 1.6rem var(--font-heading); white-space: nowrap }
h1 span { color: var(--gold) }

main {
  display: grid;
  grid-template: "heading panel" auto "stage panel" auto "notice panel" 1fr / minmax(0, 1fr) 22rem;
  gap: 0.7rem 1.5rem;
}

.room-heading {
  grid-area: heading;
  display: flex;
  align-items: end;
  justify-content: space-between;
  gap: 0.2rem 1.5rem;
  margin: 0;
}

h2 { margin: 0; font: bold 1.55rem/1.15 var(--font-heading) }

h2 small {
  display: block;
  color: var(--faded);
  font: 600 0.72rem/1.6 var(--font-sans);
  letter-spacing: 0.1em;
  text-transform: uppercase;
}

bdi { white-space: pre-wrap; overflow-wrap: anywhere }
.room-heading .row { flex: none; gap: 0.3rem }

.verse { margin: 0; color: var(--faded); font: italic 1.05rem/1.3 var(--font-heading); text-align: end }
.verse span { display: block }

.stage { grid-area: stage; position: relative }

.notice {
  grid-area: notice;
  position: relative;
  min-height: 2.8rem;
  margin: 0;
  font: 1.15rem/1.25 var(--font-heading);
  text-align: center;
  text-wrap: balance;
}

.notice .tip { color: var(--faded) }
.notice .hint { color: var(--gold) }
.notice.refused { color: var(--alarm) }

.panel {
  grid-area: panel;
  display: flex;
  flex-direction: column;
  gap: 0.85rem;
  padding: 1rem;
  border-radius: 18px;
  background: var(--panel);
}

.tally { margin: 0; color: var(--faded); font: 1.05rem var(--font-heading) }
.tally b { color: var(--cream); font-size: 1.4rem }

.tools { display: flex; gap: 0.4rem }
.tools button { flex: 1 }

@media (max-width: 62rem) {
  .room-heading { flex-direction: column; align-items: start }
  .verse { text-align: start }
}

@media (max-width: 50rem) {
  .page { padding-inline: 0.6rem }
  main { grid-template: "heading" "stage" "notice" "panel" / minmax(0, 1fr); gap: 0.5rem }
  h1 { font-size: 1.15rem }
  nav { gap: 0 }
  nav button { padding-inline: 0.4rem }
  h2 { font-size: 1.25rem }
  .verse { font-size: 0.92rem }
  .notice { min-height: 2.5rem; font-size: 1rem }
  .panel { gap: 0.6rem; padding: 0.7rem }
}
