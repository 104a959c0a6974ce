.review { --gap: 0.65rem }
.review > * { margin-block: 0 }
h3 { min-width: 0; overflow-wrap: anywhere }
.complaint {
  max-width: 100%;
  color: var(--kind, inherit);
  background: var(--kind-tint, var(--muted));
  white-space: normal;
  overflow-wrap: anywhere;
}

.complaint :global(svg) { flex: none }

@media (max-width: 40rem) {
  .review > header { row-gap: 0.25rem }
  .review h3 { flex: 1 0 100%; order: 1 }
}
