.forecast { display: grid; grid-template-columns: repeat(3, minmax(0, 1fr)); gap: 0.5rem; margin: 0; padding: 0; list-style: none }

.forecast li {
  display: grid;
  margin: 0;
  padding: 0.4rem;
  border: 1px dashed var(--primary-text);
  border-radius: 3px;
  color: var(--primary-text);
  font-size: 0.9rem;
  text-align: center;
}
