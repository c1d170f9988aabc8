.publishers { display: grid; grid-template-columns: repeat(auto-fill, minmax(min(22rem, 100%), 1fr)); gap: 1.25rem }
article { grid-template-rows: 1fr; align-content: stretch }
hgroup { align-content: start }
hgroup h2, hgroup p { margin: 0 }
input { width: 100% }

.paper > .plot { position: relative; display: flex; height: 104px; margin-bottom: 1.1rem; border-bottom: 1px solid var(--input) }

.band {
  flex: none;
  overflow: hidden;
  padding-top: 0.2rem;
  background: var(--wash);
  color: var(--tone);
  font-size: 0.7rem;
  text-align: center;
}

.band.rest { flex: 1 }
.dot, .tick { position: absolute; translate: -50% }
.dot { width: 10px; height: 10px; border: 1px solid var(--paper); border-radius: 50%; background: var(--stamp) }
.tick { top: 100%; padding-top: 0.15rem; font-size: 0.75rem; color: var(--muted-foreground) }
