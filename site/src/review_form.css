form { gap: 1.4rem }
form :global(legend), h2 { font-size: 1.05rem; font-weight: 600 }

.groups { display: grid; width: 100%; gap: 1rem 0.5rem; grid-template-columns: repeat(auto-fit, minmax(min(12rem, 100%), 1fr)) }
.group { display: grid; align-content: start; gap: 0.4rem }

.group label {
  width: 100%;
  padding: 0.55rem 0.6rem;
  border: 1px solid var(--border);
  border-radius: var(--radius);
  font-size: 0.9rem;
  overflow-wrap: anywhere;
  cursor: pointer;
}

.group label:has(:checked) { border-color: var(--kind); background: var(--kind-tint) }
.preview { --gap: 0.6rem }
footer small { flex: 1 1 14rem }
