ul { display: grid; gap: 0.15rem; margin: 0; padding: 0.3rem 0; list-style: none }
li { margin: 0; overflow-wrap: anywhere }

/* On a phone each row is a card, where the issues need the whole width. */
@media (max-width: 48rem) {
  .sent :global(td:has(> ul)) { grid-column: 1 / -1; flex-basis: 100% }
  ul { padding: 0 }
}
