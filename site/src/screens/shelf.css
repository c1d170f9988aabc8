.title { display: grid; padding-block: 0.3rem }
.title a { font: 600 1.05rem / 1.25 var(--font-heading) }

/* On a phone each row is a card, where a statement needs the whole width. */
@media (max-width: 48rem) {
  .paper :global(td:has(> .typed)) { grid-column: 1 / -1; flex-basis: 100% }
  .paper :global(td:has(> .typed:empty)) { display: none }
}
