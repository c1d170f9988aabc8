hgroup h2, hgroup p { margin: 0 }

pre {
  padding: 1.25rem 1.5rem;
  border: 0;
  border-left: 2px solid light-dark(#d9938b, #7a423c);
  border-radius: 0;
  background: var(--desk);
  font-size: 0.88rem;
  line-height: 1.5;
  white-space: pre-wrap;
  overflow-wrap: anywhere;
}

@media (max-width: 40rem) {
  pre { padding: 0.9rem; font-size: 0.8rem }
}
