hgroup h2, hgroup p { margin: 0 }

pre {
  padding: 1.25rem 1.5rem;
  border: 0;
  border-left: 2px solid light-dark(#d9938b, #7a423c);
  border-radius: 0;
  background: var(--desk);
  font-size: 0.88rem;
  line-height: 1.5;
  white-space: pre-wrap;
  overflow-wrap: anywhere;
}

.requests { --gap: 0.4rem }
.requests button { padding: 0.15rem 0.5rem; border-radius: 4px; font-size: 0.82rem; cursor: pointer }
.requests button:hover, li button:hover b { text-decoration: underline }
aside h2:not(:first-child) { margin-top: 0.75rem }
li button { display: grid; gap: 0.1rem; width: 100%; text-align: start }

@media (max-width: 62rem) {
  .with-aside > aside { order: 0 }
}

@media (max-width: 40rem) {
  pre { padding: 0.9rem; font-size: 0.8rem }
}
