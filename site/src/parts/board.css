section { container-type: inline-size }
ul { margin: 0; padding: 0; list-style: none }

.line {
  display: grid;
  grid-template-columns: 13.5rem minmax(0, 1fr) 9.5rem 2.25rem;
  gap: 0 0.9rem;
  align-items: center;
  margin: 0;
  border-bottom: 1px solid var(--rule);
}

.top { align-items: start }
.top h2 { margin: 0 }
.name, .next { display: grid; gap: 0.1rem; padding-block: 0.65rem; overflow-wrap: anywhere }
.name a { font: 600 1.05rem / 1.2 var(--font-heading); color: inherit; text-decoration: none }
.name a:hover { text-decoration: underline }
.next strong { font-size: 0.92rem }
small { color: var(--muted-foreground) }
small b { color: var(--tone) }

/* In a narrow space the strip goes under the row. */
@container (max-width: 42rem) {
  .line { grid-template-columns: minmax(0, 1fr) auto 2.25rem }
  .line > :global(.strip), .line > :global(.scale) { grid-area: 2 / 1 / 3 / -1 }
  .name, .next { padding-bottom: 0 }
  .next { text-align: end }
}
