.board {
  --floor: #ead6ac;
  --wall: #65547f;
  display: block;
  width: 100%;
  border-radius: 18px;
  box-shadow: 0 18px 50px rgb(0 0 0 / 0.45);
  user-select: none;
}

.placed { transition: translate 130ms ease-out }

.figure { stroke: var(--ink); stroke-width: 3; stroke-linecap: round; stroke-linejoin: round }
.staff-light { filter: drop-shadow(0 0 7px var(--gold)) }

.guarded rect { fill: rgb(226 70 60 / 0.26) }
.guarded path { fill: none; stroke: rgb(170 35 35 / 0.5); stroke-width: 4; stroke-linecap: round }

.tag rect { fill: var(--ink); stroke: var(--rhyme); stroke-width: 1.5 }
.tag text { fill: var(--cream); font: bold 21px var(--font-heading); text-anchor: middle }
.tag tspan { fill: var(--rhyme) }
