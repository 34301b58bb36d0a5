.fields { display: grid; grid-template-columns: repeat(2, minmax(0, 1fr)); gap: 0.6rem 0.75rem }
.fields h2, .fields small { grid-column: 1 / -1 }
.fields small { color: var(--muted-foreground) }
.fields small.beside { grid-column: auto; align-self: end }
.fields :global(input), input { min-width: 0; width: 100% }
.unit { color: var(--muted-foreground); font-size: 0.75rem; font-weight: 400; white-space: nowrap }

label:not(:has(:invalid)) .hint { display: none }
label:has(:invalid) { --input: var(--over); --ring: var(--over) }
