.fields { display: flex; flex-wrap: wrap; gap: 0.75rem }
.fields > label { flex: 2 1 9rem; min-width: 0 }
.fields > label:has([inputmode]) { flex: 1 1 5.5rem }
.fields input, .fields select { width: 100%; min-width: 0 }
legend { font-weight: 600 }
.forecast { display: grid; grid-template-columns: repeat(3, minmax(0, 1fr)); gap: 0.5rem; margin: 0; padding: 0; list-style: none }

.forecast li {
  display: grid;
  margin: 0;
  padding: 0.4rem;
  border: 1px dashed var(--primary-text);
  border-radius: 3px;
  color: var(--primary-text);
  font-size: 0.9rem;
  text-align: center;
}
