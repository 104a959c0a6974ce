.trio { display: grid; grid-template-columns: repeat(3, 1fr); gap: 0.5rem; margin: 0; padding: 0; list-style: none }

li {
  display: grid;
  grid-template-columns: auto 1fr;
  align-content: space-between;
  align-items: center;
  gap: 0.5rem 0.6rem;
  padding: 0.6rem 0.7rem;
  border: 1px solid var(--border);
  border-radius: var(--radius);
  background: var(--card);
}

.who { display: grid; font-weight: 550; line-height: 1.25; overflow-wrap: anywhere }
.who a { color: inherit; text-decoration: none }
.who a:hover { text-decoration: underline }
.who small { color: var(--muted-foreground); font-weight: 400 }

.outcome { display: flex; grid-column: 1 / -1; align-items: center; gap: 0.3em; min-height: 1.3rem }
.spared { color: var(--muted-foreground); font-size: 0.85em }
li:has(.rated) { border-color: transparent; background: var(--kind-tint) }
li:has(.spared) { border-style: dashed }

@media (max-width: 40rem) {
  .trio { grid-template-columns: 1fr; gap: 0.35rem }
  li { grid-template-columns: auto 1fr auto; padding-block: 0.4rem }
  .outcome { grid-column: auto }
}
