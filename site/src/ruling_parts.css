.ruling { --gap: 0.35rem; padding: 0.7rem 0.8rem; border-radius: var(--radius); background: var(--muted) }
.ruling strong { display: inline-flex; align-items: center; gap: 0.35em }
.ruling strong :global(svg) { flex: none }
.ruling small { min-width: 0; overflow-wrap: anywhere }
.charges { display: grid; gap: 0.2rem; margin: 0; padding: 0; list-style: none; font-size: 0.9em; overflow-wrap: anywhere }
.charges li { display: flex; flex-wrap: wrap; align-items: center; gap: 0 0.3em; margin: 0 }
