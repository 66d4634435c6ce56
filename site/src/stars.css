.stars { display: inline-flex; gap: 0.1em; color: #6d5d88; line-height: 1 }
.stars :global(svg) { width: 1em; height: 1em }
.earned { color: var(--gold) }
.earned :global(svg) { fill: currentColor }
