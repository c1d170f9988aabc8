hgroup h2, hgroup p { margin: 0 }
h3 { margin: 0; font: 600 1.05rem / 1.3 var(--font-heading); overflow-wrap: anywhere }
.volume { display: grid; gap: 0.5rem; padding-top: 0.8rem; border-top: 1px solid var(--rule) }
ul { display: grid; gap: 0.35rem; max-width: none; margin: 0; padding: 0; list-style: none }
li { display: flex; align-items: center; gap: 0.6rem; max-width: none; margin: 0 }
li > button { flex: none }
li .end { margin-inline-start: auto }
.badge { padding: 0.15rem 0.5rem; border-radius: 4px; font-size: 0.82rem; cursor: pointer }
.badge:hover { text-decoration: underline }
