.summary { display: flex; align-items: center; justify-content: space-between; margin: 0 0.5rem }
.total { margin: 0; color: var(--gold) }
.note { margin: 0 0.5rem 0.4rem; color: var(--faded) }
section { margin: 0.5rem 0 0 }
h3 { margin: 0 0.5rem 0.2rem; font: italic 1.15rem var(--font-heading) }
ul { display: grid; grid-template-columns: repeat(6, minmax(0, 1fr)); gap: 0.3rem; margin: 0; padding: 0; list-style: none }
li { margin: 0 }
.mine { outline: none }
.mine li { display: grid; grid-template: 1fr auto / minmax(0, 1fr) }
.mine .plain { scroll-margin-bottom: 3.5rem }
.actions { display: flex; justify-content: space-evenly }
.actions button { min-width: 0; flex: 0 1 auto }

.plain {
  display: grid;
  grid-template-rows: auto 1fr auto;
  align-items: start;
  gap: 0.25rem;
  width: 100%;
  height: 100%;
  padding: 0.35rem;
  border: 2px solid transparent;
  border-radius: 12px;
  text-align: start;
  cursor: pointer;
}

.plain:hover { background: var(--raised) }
.plain[aria-current="true"] { border-color: var(--gold) }
b { font: bold 0.95rem/1.15 var(--font-heading); white-space: pre-wrap; overflow-wrap: anywhere }
small {
  display: flex; flex-wrap: wrap; justify-content: space-between; align-items: center;
  color: var(--faded)
}

svg { width: 100%; height: auto; border-radius: 8px; background: var(--wall) }
rect { shape-rendering: crispEdges }
.ground-wall { fill: var(--wall) }
.ground-floor { fill: var(--floor) }
.ground-water { fill: #3f9fc4 }

@media (max-width: 56rem) { ul { grid-template-columns: repeat(3, minmax(0, 1fr)) } }
