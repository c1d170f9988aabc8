form { display: grid; gap: 0.8rem }
input[type="date"] { padding-inline: 0.45rem; font-size: 0.9rem }
.preview { display: grid; gap: 0.3rem }

.preview p {
  margin: 0;
  padding: 0.4rem 0.65rem;
  border-left: 3px solid var(--tone);
  background: var(--wash);
  font-size: 0.9rem;
}

button.primary { width: 100% }
.stamped { display: grid; justify-items: center; gap: 0.2rem; padding-block: 0.75rem 0; text-align: center }
.stamped p { margin: 0 }

.stamped .stamp {
  display: grid;
  gap: 0.15rem;
  margin-bottom: 1rem;
  padding: 0.6rem 1.4rem;
  border: 4px double currentColor;
  border-radius: 8px;
  color: var(--stamp);
  letter-spacing: 0.06em;
  rotate: -4deg;
}

.stamp span:first-child { font-weight: 700; letter-spacing: 0.25em; text-transform: uppercase }
.stamp strong { font-size: 1.45rem; text-transform: uppercase }

@media (prefers-reduced-motion: no-preference) {
  .stamp { animation: press 220ms cubic-bezier(0.5, 0, 0.9, 0.5) }
}

@keyframes press {
  from { scale: 1.7; opacity: 0 }
}
