.portrait {
  flex: none;
  width: var(--portrait-size, 2.5rem);
  height: var(--portrait-size, 2.5rem);
  border-radius: 22%;
  background: #ead6ac;
}

.name { font: bold 1.1rem/1.2 var(--font-heading) }
.name span { color: var(--rhyme) }
