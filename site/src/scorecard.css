.card { --gap: 0.6rem }
.card > *, p { margin-block: 0 }
.shield p, .name { overflow-wrap: anywhere }
.own-rating { display: flex; flex-wrap: wrap; align-items: center; gap: 1rem 1.5rem }
.own-rating .bars { flex: 1 1 9rem; grid-template-columns: auto 1fr auto; row-gap: 0.2rem; font-size: 0.85rem }
.figure { font-size: 3rem; line-height: 1.15; letter-spacing: -0.03em }

.shield { --safe: light-dark(#15703f, #6ee7a8); border-color: transparent; background: color-mix(in oklab, var(--safe) 10%, var(--card)) }
.shield h2 { color: var(--safe) }

.bars { display: grid; grid-template-columns: 1fr 4.5rem auto; gap: 0.5rem 0.75rem; margin: 0; padding: 0 }
.bars li { display: grid; grid-column: 1 / -1; grid-template-columns: subgrid; align-items: center; margin: 0 }
.name { display: flex; align-items: center; gap: 0.5em }
.name :global(svg) { flex: none; color: var(--kind) }
.track { height: 0.5rem; border-radius: 1rem; background: var(--muted) }
.fill { display: block; min-width: 0.25rem; height: 100%; border-radius: inherit; background: var(--kind, var(--star)) }
