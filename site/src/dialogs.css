.topic-rooms, .topic-start { width: min(68rem, 100vw - 1rem); max-width: none }
.topic-book { width: min(52rem, 100vw - 1rem); max-width: none }
.topic-help, .topic-share { width: min(38rem, 100vw - 1rem); max-width: none }

header { display: flex; align-items: center; justify-content: space-between }
h2 { margin: 0; font: bold 1.6rem var(--font-heading) }

@media (max-width: 40rem) { .topic-book, .topic-rooms, .topic-start { padding: 0.75rem } }
