.break { display: grid; grid-template-columns: 3.5rem minmax(0, 1fr) auto 3.5rem minmax(0, 1fr) auto; gap: 0.4rem; align-items: center }
.break input, .break select { width: 100%; min-width: 0 }

@media (max-width: 40rem) {
  .break { grid-template-columns: 3.5rem minmax(0, 1fr) auto; margin-bottom: 0.5rem }
}
