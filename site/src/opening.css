h2 { margin: 0; font: bold 1.6rem var(--font-heading) }
p { margin: 0.6rem 0 1rem; overflow-wrap: anywhere }

/* Most checks are over before they'd be noticed, and shouldn't flash a dialog. */
.checking, .checking::backdrop { animation: appear 150ms 250ms backwards }

@keyframes appear { from { opacity: 0 } }
