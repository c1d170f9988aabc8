hgroup h2, hgroup p { margin: 0 }

.requests { --gap: 0.4rem }
.requests button { padding: 0.15rem 0.5rem; border-radius: 4px; font-size: 0.82rem; cursor: pointer }
.requests button:hover, li button:hover b { text-decoration: underline }
aside h2:not(:first-child) { margin-top: 0.75rem }
li button { display: grid; gap: 0.1rem; width: 100%; text-align: start }

@media (max-width: 62rem) {
  .with-aside > aside { order: 0 }
}
