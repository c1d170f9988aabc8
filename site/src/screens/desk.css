.totals { display: flex; gap: 0; margin: 0 }
.totals > div { display: flex; flex-direction: column-reverse; justify-content: start; padding-inline: 1.4rem; border-left: 1px solid var(--rule) }
.totals > div:first-child { padding-left: 0; border: 0 }
.totals > div:last-child { padding-right: 0 }
.totals dt { font-size: 0.82rem; font-weight: 400; color: var(--muted-foreground) }
.totals dd { margin: 0; font: 600 2rem / 1.1 var(--font-heading); color: var(--tone) }
.totals .zero dd { color: var(--muted-foreground) }

@media (max-width: 40rem) {
  .totals > div { padding-inline: 0.8rem }
}

.alert { max-width: none }
.search :global(input) { width: 100% }
.welcome { justify-items: center; padding-block: 4rem; text-align: center }
.welcome > p { max-width: 30rem }
.welcome > :global(svg) { width: 3rem; height: 3rem; color: var(--stamp); rotate: -8deg }
