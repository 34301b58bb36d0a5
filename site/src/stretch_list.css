.stretches { display: grid; grid-template-columns: minmax(0, 1fr); gap: 0.5rem }
.stretches small { color: var(--muted-foreground) }
h3 { font-size: 1.05rem }

.stretch {
  flex: 1;
  display: grid;
  grid-template-columns: repeat(2, minmax(0, 1fr));
  gap: 0.3rem 0.5rem;
  min-width: 0;
  padding-bottom: 0.5rem;
}

.title { grid-column: 1 / -1; display: flex; gap: 0.25rem; align-items: center }
.title input { flex: 1; min-width: 0; padding-inline: 0.25rem; font: 600 1.05rem var(--font-heading) }
.title input:not(:hover, :focus) { border-color: transparent; background: none; box-shadow: none }
