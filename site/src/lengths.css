.controls { --gap: 0.4rem }
.chart { position: relative; display: flex; height: 14rem; margin: 1.25rem 0 0.75rem 5.25rem }
.axis { color: var(--muted-foreground); font-size: 0.8rem; text-align: center }

.gridline { position: absolute; inset-inline: 0; border-top: 1px solid var(--border) }
.gridline span { position: absolute; right: 100%; padding-right: 0.5rem; translate: 0 -50%; white-space: nowrap }
.gridline span, .tick { color: var(--muted-foreground); font-size: 0.72rem }

.column { position: relative; flex: 1; min-width: 0; height: 100%; padding: 0; border-radius: 4px 4px 0 0 }
.column:hover, .column[aria-pressed="true"] { background: color-mix(in srgb, var(--release) 14%, transparent) }
.column[aria-pressed="true"] .bar { outline: 2px solid var(--foreground) }
.bar { position: absolute; inset: auto 12% 0; display: flex; flex-direction: column }
.part { background: var(--tone) }
.too-high .bar { background: var(--hatching) }
.dense .too-high .bar { background: color-mix(in srgb, var(--over) 55%, transparent) }
.too-high .part { opacity: 0.25 }

.tick, .flag { position: absolute; left: 50%; translate: -50%; white-space: nowrap }
.tick { top: calc(100% + 0.25rem) }
.flag { bottom: calc(100% + 0.35rem); z-index: 1; padding: 0 0.4rem; border-radius: 1rem }
.flag { background: var(--primary); color: var(--primary-foreground); font-size: 0.72rem }

@media (max-width: 40rem) {
  .chart { margin-left: 4.25rem }
  .tick { font-size: 0.55rem }
}
