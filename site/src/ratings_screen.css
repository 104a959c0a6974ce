.losses h2 { font-size: 1.05rem }
.band { display: flex; gap: 3px; height: 0.9rem; overflow: hidden; border-radius: 1rem }
.band span { flex-grow: 1; min-width: 0.25rem; background: var(--kind) }
.legend { --gap: 0.5rem 2rem; margin: 0; padding: 0; list-style: none }
.legend li { display: flex; align-items: center; gap: 0.6rem; margin: 0 }
.legend p { display: grid; line-height: 1.25 }

@media (max-width: 40rem) {
  .legend { display: grid; grid-template-columns: repeat(3, 1fr); gap: 0.5rem }
  .legend li { flex-direction: column; align-items: start; gap: 0.3rem }
}
