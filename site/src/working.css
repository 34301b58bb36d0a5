.steps { margin: 0; padding: 0; list-style: none }

li {
  display: grid;
  grid-template-columns: 24rem minmax(0, 1fr) 5.25rem;
  gap: 0.25rem 1.25rem;
  align-items: center;
  margin: 0;
  padding-top: 0.4rem;
  border-bottom: 1px solid var(--border);
}

.figure { display: grid; grid-template-columns: 1fr auto; gap: 0 0.5rem; align-items: baseline }
.figure small { grid-column: 1 / -1 }
.where { font-weight: 600; overflow-wrap: anywhere }
b { font: 600 1.1rem var(--font-heading) }
small { color: var(--muted-foreground); font-size: 0.75rem }
svg { align-self: end; height: 3.4rem }

@media (max-width: 72rem) {
  li { grid-template-columns: minmax(0, 1fr) 5.25rem }
  .figure { grid-column: 1 / -1 }
}
