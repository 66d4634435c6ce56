.board {
  display: block;
  width: 100%;
  border-radius: 18px;
  box-shadow: 0 18px 50px rgb(0 0 0 / 0.45);
  overflow: visible;
  user-select: none;
  touch-action: manipulation;
  -webkit-tap-highlight-color: transparent;
}

.placed { transition: translate 130ms ease-out }

.body, .arrival, .arrival > g { transform-origin: 50px 60px }
.body { transition: scale 450ms 300ms, opacity 450ms 300ms, translate 450ms 300ms }
[data-fate="here"] .body { transition: none }
[data-fate="sunk"] .body { scale: 0.4; translate: 0 24px; opacity: 0 }
[data-fate="eaten"] .body { scale: 0; opacity: 0 }
[data-fate="opened"] .body { scale: 0 1; opacity: 0 }

.burst {
  fill: none;
  stroke: var(--rhyme);
  stroke-width: 10;
  stroke-dasharray: 0 23;
  stroke-linecap: round;
  opacity: 0;
  transform-origin: 50px 50px;
  animation: burst 600ms ease-out;
}

.arrival { animation: arrive 380ms cubic-bezier(0.3, 1.7, 0.5, 1) }
.moves-flies { animation: hover 1.1s ease-in-out infinite alternate }
.moves-floats.wet { animation: bob 1.6s ease-in-out infinite alternate }
.moves-fierce { animation: breathe 0.7s ease-in-out infinite alternate }
.moves-exit { filter: drop-shadow(0 0 10px var(--gold)) }

@keyframes burst { from { scale: 0.5; opacity: 1 } 60% { opacity: 1 } to { scale: 1.6; rotate: 40deg } }
@keyframes arrive { from { scale: 0.2; rotate: -25deg } }
@keyframes hover { to { translate: 0 -7px } }
@keyframes bob { from { rotate: -3deg } to { rotate: 3deg; translate: 0 2px } }
@keyframes breathe { to { scale: 1.04 } }

.figure { stroke: var(--ink); stroke-width: 3; stroke-linecap: round; stroke-linejoin: round }
.figure { transform-origin: 50px 60px; transition: scale 400ms 130ms, opacity 400ms 130ms, rotate 300ms }
.afloat .figure { translate: -6px -14px }
.afloat > ellipse, .out > ellipse { display: none }
.out .figure { scale: 0.5; opacity: 0 }
.in-trouble .figure { rotate: -70deg }

.target rect { fill: transparent; cursor: pointer }
@media (hover: hover) { .target:hover rect { fill: rgb(255 255 255 / 0.22) } }

.mark circle {
  fill: rgb(255 207 92 / 0.5);
  stroke: #7a4fc9;
  stroke-width: 6;
  stroke-dasharray: 12 10;
  stroke-linecap: round;
  transform-origin: 50px 50px;
  animation: spin 9s linear infinite;
}

@keyframes spin { to { rotate: 1turn } }

.guarded rect { fill: rgb(226 70 60 / 0.26) }
.guarded path { fill: none; stroke: rgb(170 35 35 / 0.5); stroke-width: 4; stroke-linecap: round }

.tag rect { fill: var(--ink); stroke: var(--rhyme); stroke-width: 1.5 }
.tag text { fill: var(--cream); font: bold 21px var(--font-heading); text-anchor: middle }
.tag tspan { fill: var(--rhyme) }
.tag { cursor: pointer }

/* A finger can't tell a tag from its square, so there a tap always means the square. */
@media (pointer: coarse) { .tag { pointer-events: none } }
@media (max-width: 34rem) { .tag rect, .tag text { scale: 1.2 } }

.halo rect { fill: none; stroke: var(--rhyme); stroke-width: 5; filter: drop-shadow(0 0 2px var(--ink)) }

.flawed rect { fill: rgb(255 154 140 / 0.6); stroke: #c9372f; stroke-width: 8; animation: shake 400ms }

.missing { pointer-events: none }
.missing > * { animation: shake 400ms }
.missing path { fill: #c9372f; stroke: var(--ink); stroke-width: 3 }
.missing text { fill: white; font: italic bold 24px var(--font-heading); text-anchor: middle }

@keyframes shake { 20%, 60% { translate: -6px 0 } 40%, 80% { translate: 6px 0 } }
