.stars { display: inline-flex; flex: none; gap: 0.08em; vertical-align: -0.15em }
.stars svg { width: 1.1em; height: 1.1em }
.average { display: inline-flex; align-items: center; gap: 0.2em; font-weight: 650 }
.average svg { width: 0.9em; height: 0.9em }
svg { fill: currentColor; stroke-width: 1.25 }
.lit { color: var(--star) }
.unlit { color: color-mix(in oklab, var(--foreground) 18%, var(--card)) }

.picker { display: flex; flex-wrap: wrap; align-items: center }
.picker label { position: relative; padding: 0.2rem }
.picker input { position: absolute; inset: 0; z-index: 1; width: 100%; height: 100%; margin: 0; opacity: 0; cursor: pointer }
.picker svg { width: 2.4rem; height: 2.4rem; border-radius: 0.4rem; transition: color 120ms, scale 120ms }
.picker .unlit { color: var(--input); fill: none }
.picker label:hover svg { scale: 1.12 }
.picker input:focus-visible + svg { outline: 2px solid var(--ring) }
.picker strong { margin-inline-start: 0.6rem }
