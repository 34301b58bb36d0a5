.forecast-chart { display: grid; grid-template-columns: minmax(0, 1fr); gap: 0.5rem }
h3 { font-size: 1.1rem }

.chart { position: relative; display: flex; height: 11rem; margin: 0.5rem 0 1.25rem 5.25rem }
.day { position: relative; display: flex; flex: 1; flex-direction: column; align-items: center; justify-content: end; min-width: 0 }
.day:hover { background: color-mix(in srgb, var(--release) 14%, transparent) }
.part { width: min(84%, 5rem); background: var(--tone) }

.tick { position: absolute; top: calc(100% + 0.25rem); left: 50%; translate: -50%; white-space: nowrap }
.tick { color: var(--muted-foreground); font-size: 0.72rem }

.threshold { position: absolute; inset-inline: 0; border-top: 2px dashed light-dark(#0b5236, #7fe6b8); background: var(--sheet); pointer-events: none }
.threshold span { position: absolute; right: 0; bottom: 4px; padding: 0 0.3rem; border-radius: 4px; background: var(--sheet) }
.threshold span { font-size: 0.72rem; font-weight: 600; white-space: nowrap }

@media (max-width: 40rem) {
  .chart { margin-left: 4.25rem }
}
