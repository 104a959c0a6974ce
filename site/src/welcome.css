.welcome { display: grid; min-height: 100dvh; grid-template-rows: auto 1fr }

/* The rings overlap as they do in kawung, one of Java's oldest batik patterns. */
.pitch {
  --ring-lines: radial-gradient(circle closest-side, transparent 94%, #ffffff14 96% 100%, transparent);
  display: grid;
  align-content: center;
  gap: 1.25rem;
  padding: clamp(1.5rem, 6vw, 5rem);
  color: white;
  background: var(--ring-lines) 0 0 / 5rem 5rem, var(--ring-lines) 2.5rem 2.5rem / 5rem 5rem, #26216e;
}

.pitch > * { max-width: 32rem; margin: 0 }
h1 { font-size: clamp(1.6rem, 3.4vw, 2.75rem); line-height: 1.12 }
.pitch > p { color: #d9d7fb; font-size: 1.05rem }
.example { --gap: 0.6rem; color: var(--foreground) }
.door { display: grid; align-content: start; gap: 1rem; padding: 1.5rem }
.door > p { text-align: center }

@media (min-width: 56rem) {
  .welcome { grid-template: 1fr / 6fr 5fr }
  .door { align-content: center }
}
