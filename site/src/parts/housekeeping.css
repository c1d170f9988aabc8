.sample {
  display: flex;
  justify-content: center;
  align-items: center;
  gap: 0.75rem;
  padding: 0.2rem var(--gutter);
  background: var(--sitting);
  font-size: 0.88rem;
}

.sample .link { flex: none; font-weight: 600 }
.alert { max-width: none; margin: 0; border-radius: 0 }
h3 { margin: 0.5rem 0 0; font-size: 1rem }
p { margin: 0 }
