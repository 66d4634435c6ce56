p { margin: 0; color: var(--faded) }
.filters { display: flex; flex-wrap: wrap; align-items: center; gap: 0.5rem; margin-block: 0.7rem }
.nouns { height: min(34rem, 100dvh - 19rem); min-height: 12rem }
.word { --portrait-size: 2.2rem; display: flex; align-items: center; gap: 0.6rem }
small { display: block; color: var(--faded) }

@media (max-width: 40rem) {
  small { display: none }
  .nouns :global(table) { min-width: 0 !important }
  .nouns :global(td), .nouns :global(th) { padding-inline-end: 0 }
}
