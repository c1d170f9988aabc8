.volumes { display: grid; margin: 0; padding: 0; list-style: none }

.volumes > li {
  display: grid;
  grid-template-columns: 5.25rem minmax(0, 1fr);
  gap: 0.4rem 0.75rem;
  margin: 0;
  padding-block: 0.7rem;
  border-top: 1px solid var(--rule);
}

h3 { margin: 0; font: 600 1.05rem / 1.3 var(--font-heading) }
h3 small { display: block; font: 0.78rem var(--font-sans); color: var(--muted-foreground) }
.boxes { display: grid; grid-template-columns: repeat(auto-fill, minmax(3.5rem, 1fr)); gap: 4px }
.link { justify-self: start }

.box {
  position: relative;
  display: grid;
  gap: 0.1rem;
  align-content: space-between;
  justify-content: stretch;
  min-height: 3rem;
  padding: 0.25rem 0.2rem 0.3rem;
  border: 1px solid var(--rule);
  border-radius: 3px;
  text-align: center;
}

.box:hover { border-color: var(--tone) }
.box b { font: 600 0.95rem / 1.2 var(--font-heading) }
.box i { font: 600 0.68rem var(--font-sans); color: var(--warning) }
.box span { font-size: 0.68rem; line-height: 1.1; color: var(--tone) }

/* A stamp never lands quite straight. */
.box[data-standing="held"] span { font-family: var(--font-typed); font-weight: 700; letter-spacing: -0.03em; text-transform: uppercase; rotate: -4deg }
.box[data-standing="held"]:nth-child(3n) span { rotate: 3deg }
.box[data-standing="held"]:nth-child(5n + 2) span { rotate: -1deg }

.box:is([data-standing="awaited"], [data-standing="guessed"]) { border: 1px dashed var(--tone); color: var(--tone) }
.box:is([data-standing="slow"], [data-standing="overdue"], [data-standing="skipped"]) {
  border-color: var(--tone);
  background: var(--wash);
  color: var(--tone);
}

.box:is([data-standing="written_off"], [data-standing="unpublished"], [data-standing="not_ordered"]) {
  background: repeating-linear-gradient(-45deg, transparent 0 5px, var(--desk) 5px 8px);
  color: var(--muted-foreground);
}

.box[data-standing="unpublished"] b { text-decoration: line-through }

/* A staple joins the numbers of a combined issue. */
.joined::after {
  content: "";
  position: absolute;
  z-index: 1;
  top: 0.7rem;
  left: calc(100% - 8px);
  width: 22px;
  height: 4px;
  border-radius: 2px;
  background: var(--stamp);
}

@media (max-width: 40rem) {
  .volumes > li { grid-template-columns: minmax(0, 1fr) }
  h3 small { display: inline }
}
