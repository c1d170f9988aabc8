h2 { display: flex; flex-wrap: wrap; align-items: center; gap: 0.6rem }
.badge { font-family: var(--font-sans) }
.history { margin: 0; padding: 0; list-style: none }
.history:empty { display: none }

.history li {
  display: flex;
  justify-content: space-between;
  gap: 1rem;
  margin: 0;
  padding: 0.3rem 0 0.3rem 0.8rem;
  border-left: 2px solid var(--stamp);
}

.answers { display: grid; gap: 0.75rem; padding: 0.9rem; border-radius: var(--radius); background: var(--desk) }
.answers h3 { margin: 0; font-size: 0.95rem }
.answers form { display: flex; flex-flow: row wrap; align-items: end; gap: 0.5rem; margin: 0 }
.answers form > * { align-self: end; margin: 0 }
.answers small { flex-basis: 100% }
