.player { display: flex; flex-wrap: wrap; gap: 0.75rem 1.25rem; align-items: center }
button { min-width: 9.5rem }
input { flex: 1; width: auto; min-width: 8rem }

.readout { display: grid; grid-template-columns: repeat(4, 6.75rem); gap: 0.4rem; margin: 0 }
dt { color: var(--muted-foreground); font-size: 0.75rem; font-weight: 400 }
dd { margin: 0; font-weight: 600; font-variant-numeric: tabular-nums; white-space: nowrap }

@media (max-width: 40rem) {
  .readout { grid-template-columns: 1fr 1fr; width: 100% }
}

@media print {
  button, input { display: none }
}
