p { margin: 0 }
ul { display: grid; gap: 0.3rem; margin: 0 0 1rem; padding-inline-start: 1.2rem }
li { margin: 0 }

.example {
  --portrait-size: clamp(2.8rem, 12vw, 4rem);
  display: flex;
  align-items: center;
  justify-content: center;
  gap: 0.5rem;
  margin-block: 1rem;
}

.example > span { padding: 0 0.3rem 1.4rem; color: var(--gold); font: italic 1.1rem var(--font-heading); white-space: nowrap }
figure { display: grid; justify-items: center; gap: 0.2rem; margin: 0 }

.keys { display: grid; grid-template-columns: 1fr 1fr; gap: 0 2rem; margin-bottom: 0.5rem }
