.strip, .scale { position: relative }
.strip > span, .scale > span { position: absolute }

.strip {
  align-self: stretch;
  min-height: 2.75rem;
  background: linear-gradient(var(--rule), var(--rule)) center / 100% 1px no-repeat;
}

.sitting { inset-block: 12%; translate: -50%; background: var(--sitting) }
.today { inset-block: -1px; border-left: 1px solid var(--foreground); opacity: 0.45 }

.wait {
  top: calc(50% - 4px);
  height: 8px;
  border-right: 2px solid var(--tone);
  background: color-mix(in srgb, var(--tone) 24%, transparent);
}

.wait.runs-on { border: 0; mask-image: linear-gradient(to left, transparent, black 1.5rem) }

/* The marks differ in shape as well as in color. */
.mark {
  top: 50%;
  width: 4px;
  height: 1.15rem;
  translate: -50% -50%;
  border-radius: 1px;
  background: var(--tone);
}

.mark[data-standing="awaited"] { width: 5px; border: 1px solid var(--tone); background: var(--paper) }
.mark[data-standing="unpublished"], .mark[data-standing="not_ordered"] { height: 4px }
.mark[data-standing="written_off"] { height: 0.6rem }

.mark[data-standing="slow"], .mark[data-standing="overdue"], .mark[data-standing="skipped"],
.mark[data-standing="guessed"] {
  z-index: 1;
  width: 0.8rem;
  height: 0.8rem;
  border-radius: 50%;
}

.mark[data-standing="slow"] { border: 3px solid var(--warning-mark); background: var(--paper) }

.mark[data-standing="guessed"] { border-radius: 0; clip-path: polygon(50% 0, 100% 50%, 50% 100%, 0 50%) }

.mark[data-standing="skipped"] {
  border-radius: 0;
  clip-path: polygon(20% 0, 50% 30%, 80% 0, 100% 20%, 70% 50%, 100% 80%, 80% 100%, 50% 70%, 20% 100%, 0 80%, 30% 50%, 0 20%);
}

.scale { height: 2.1rem; font-size: 0.72rem; line-height: 1rem; color: var(--muted-foreground) }
.month { bottom: 0; padding-left: 0.25rem; border-left: 1px solid var(--input) }
.now { top: 0; translate: -50%; font-weight: 600; color: var(--foreground) }

.legend { flex: 1 1 20rem; max-width: none; display: flex; flex-wrap: wrap; gap: 0.35rem 1.1rem; font-size: 0.8rem; color: var(--muted-foreground) }
.legend > span { display: inline-flex; align-items: center; gap: 0.4rem }
.legend span span { translate: none }
.legend .wait { width: 1.4rem }
.legend .sitting { width: 0.9rem; height: 1.15rem }
