form { gap: 1.4rem }
legend, h2 { font-size: 1.05rem; font-weight: 600 }

.choices { display: grid; gap: 0.25rem }
.choice { display: flex; align-items: center; justify-content: space-between; gap: 0.5rem; min-height: 2.4rem }
.choice label { min-width: 0; overflow-wrap: anywhere }
.choice select { flex: none; width: auto }

.preview, .news { --gap: 0.6rem }
.news { padding: 0.8rem; border: 2px solid var(--star); border-radius: var(--radius) }
