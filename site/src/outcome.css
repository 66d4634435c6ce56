.outcome {
  position: absolute;
  z-index: 1;
  top: 50%;
  left: 5%;
  display: grid;
  justify-items: center;
  gap: 0.7rem;
  width: 43%;
  padding: 1.5rem 1.2rem;
  border: 2px solid var(--gold);
  border-radius: 18px;
  background: var(--panel);
  box-shadow: 0 12px 40px rgb(0 0 0 / 0.5);
  text-align: center;
  translate: 0 -50%;
  animation: appear 300ms 350ms backwards;
}

.on-right { left: 52% }

h3 { margin: 0; font: bold 1.6rem/1.15 var(--font-heading) }
p { margin: 0; color: var(--faded); text-wrap: balance }
.prize { font-size: 2.4rem }
.farewell { color: var(--cream); font: italic 1.1rem/1.3 var(--font-heading) }
.row { justify-content: center; gap: 0.4rem }

@keyframes appear { from { opacity: 0; scale: 0.85 } }

@media (max-width: 34rem) {
  .outcome { left: 2%; width: 58%; gap: 0.4rem; padding: 0.7rem }
  .on-right { left: 40% }
  .outcome:has(.farewell) { left: 4%; width: 92% }
  h3 { font-size: 1.15rem }
  p, .farewell { font-size: 0.85rem }
  .prize { font-size: 1.5rem }
}
