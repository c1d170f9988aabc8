h2 { margin: 0 }
.row { padding-bottom: 0.5rem; border-bottom: 2px solid light-dark(#d9938b, #7a423c) }
dl { display: grid; grid-template-columns: 5.25rem minmax(0, 1fr); gap: 0.5rem 0.75rem; align-items: baseline }
dt { margin: 0; color: var(--muted-foreground) }
dd { margin: 0; font-size: 1.05rem; overflow-wrap: anywhere }
