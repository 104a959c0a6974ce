.review { --gap: 0.65rem }
.review > * { margin-block: 0 }
h3 { min-width: 0; overflow-wrap: anywhere }
.complaint { color: var(--kind); background: var(--kind-tint) }
