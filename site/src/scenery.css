.grout, .water, .bank, .wall-face, .shadow { shape-rendering: crispEdges }

.wall-top { fill: var(--wall) }
.wall-face { fill: color-mix(in srgb, var(--wall), black 32%) }
.wall-lip { stroke: color-mix(in srgb, var(--wall), white 22%); stroke-width: 3 }
.mortar { fill: none; stroke: rgb(0 0 0 / 0.17); stroke-width: 2 }
.shadow { fill: rgb(30 15 50 / 0.18) }

.grout { fill: color-mix(in srgb, var(--floor), #4a2f45 20%) }
.flagstone { fill: var(--floor) }
.flagstone.darker { fill: color-mix(in srgb, var(--floor), #4a2f45 6%) }
.crack, .tuft, .ripples { fill: none; stroke-width: 2.5; stroke-linecap: round }
.crack { stroke: rgb(74 47 69 / 0.18) }
.tuft { stroke: #86a05c }

.water { fill: #3f9fc4 }
.bank { fill: #2b6f92 }
.ripples { stroke: #a5e3f2; opacity: 0.6; animation: drift 3s ease-in-out infinite alternate }

@keyframes drift {
  from { translate: -5px 0 }
  to { translate: 7px 2px }
}
