.forecast-box { display: grid; grid-template-columns: minmax(0, 1fr); gap: 0.5rem }
h3 { font-size: 1.05rem }
textarea { height: 6.5rem; field-sizing: fixed; resize: vertical; font-variant-numeric: tabular-nums }
textarea[aria-invalid="true"] { --input: var(--over); --ring: var(--over) }
p { font-size: 0.8rem }
