.schedule { --background: var(--sheet) }

@media (min-width: 40rem) {
  .schedule :global(td), .schedule :global(th) { padding-inline: 0.5rem }
}

/* A long heading wraps, or a note would push the last column out of sight. */
.schedule :global(th), .schedule :global(th *) { white-space: normal; vertical-align: bottom }

input { width: 5rem; text-align: right; font-weight: 600 }

/* A field's own notice comes up at the foot of the window in the middle of a press. It mustn't take
   the click from the button, or cover the reason that there's no file. */
:global(body:has(.download:active) #notices), :global(body:has(.download:active) #notices *) { pointer-events: none }
#no-file { scroll-margin-bottom: 5rem }
