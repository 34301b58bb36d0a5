.schedule { --background: var(--sheet) }

@media (min-width: 40rem) {
  .schedule :global(td), .schedule :global(th) { padding-inline: 0.5rem }
}

input { width: 5rem; text-align: right; font-weight: 600 }
