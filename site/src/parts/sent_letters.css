ul { display: grid; gap: 0.15rem; margin: 0; padding: 0.3rem 0; list-style: none }
li { margin: 0; overflow-wrap: anywhere }
.sent > div { --gap: 0.75rem }
:global(dialog.again) { width: 46rem }

/* A long letter scrolls by itself, so that its buttons stay in view. */
:global(dialog.again[open]), :global(dialog.again > .stack) { display: flex; flex-direction: column; min-height: 0 }
:global(dialog.again pre) { min-height: 8rem; overflow-y: auto }

/* Notices move into an open dialog, where the one after Copy would cover "Mark as sent". */
:global(dialog.again .toasts) { --toasts-inset: auto 1rem 8rem auto }

/* On a phone each row is a card, where the issues need the whole width. */
@media (max-width: 48rem) {
  .sent :global(td:has(> ul)) { grid-column: 1 / -1; flex-basis: 100% }
  ul { padding: 0 }
}
