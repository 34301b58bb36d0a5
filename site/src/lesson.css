.cases { display: grid; grid-template-columns: repeat(auto-fit, minmax(14rem, 1fr)); gap: 1rem }

.case {
  display: grid;
  grid-row: span 5;
  grid-template-rows: subgrid;
  gap: 0.15rem;
  padding: 0.9rem 1rem;
  border-radius: 10px;
  background: var(--paper);
}

h3 { font-size: 1.1rem }

svg { height: 9rem; margin-block: 0.5rem }
line { stroke: var(--foreground); stroke-width: 1.5; stroke-dasharray: 6 4; vector-effect: non-scaling-stroke }

dl { display: grid; grid-template-columns: 1fr 1fr; margin: 0 0 0.5rem }
dt { color: var(--muted-foreground); font-size: 0.75rem; font-weight: 400 }
dd { margin: 0; font: 600 1.2rem var(--font-heading) }
