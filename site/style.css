@import "stet/look";

/* Batik indigo on warm grays, with gold for the stars. */
@palette { color: #3730a3; gray: warm }

:root {
  --radius: 10px;
  --font-size: 15px;
  --star: light-dark(#e59400, #fbbf24);
}

/* Each kind of party has one color throughout. */
.kind-maker { --kind: light-dark(#b4460f, #fb9a62) }
.kind-reseller { --kind: light-dark(#0b7261, #4fd6bb) }
.kind-courier { --kind: light-dark(#1d5bc7, #86b4ff) }
[class*="kind-"] { --kind-tint: color-mix(in oklab, var(--kind) 11%, var(--card)) }

.tile {
  display: inline-grid;
  flex: none;
  place-items: center;
  width: 2.25em;
  height: 2.25em;
  border-radius: 0.6em;
  color: var(--kind);
  background: var(--kind-tint);
}

.tile svg { width: 1.2em; height: 1.2em }

.party-title { --gap: 0.9rem; flex: 1 1 14rem; flex-wrap: nowrap }
.party-title .tile { font-size: 1.5rem }
.party-chip { display: inline-flex; align-items: center; gap: 0.35em; color: var(--kind); font-weight: 550 }
.party-chip svg { flex: none }

.brand { display: flex; align-items: center; gap: 0.5rem; color: inherit; font-weight: 650; text-decoration: none }
.brand svg { color: var(--star); fill: currentColor }
.account { margin-inline-start: auto; color: inherit; text-decoration: none }

/* On a phone that's held sideways, five links leave the top bar no room for names. */
@media (min-width: 40rem) and (max-width: 68rem) {
  .shell > header:has(nav > :nth-child(5)) :is(.brand > span, .account > .wide-only) { display: none }
}

.thirds { display: grid; gap: 1rem; grid-template-columns: repeat(auto-fit, minmax(min(17rem, 100%), 1fr)) }
.thirds > * { align-content: start }
.halves { display: grid; gap: 1rem; grid-template-columns: repeat(auto-fit, minmax(min(16rem, 100%), 1fr)) }
.sidebar-first { display: grid; align-items: start; gap: 2rem; grid-template-columns: minmax(0, 1fr) }
@media (min-width: 64rem) { .sidebar-first { grid-template-columns: 24rem minmax(0, 1fr) } }
.sheet { --gap: 1.25rem; width: 100%; max-width: 44rem; margin-inline: auto }
label :has(> [role=combobox]), label [role=combobox] { width: 100% }
h1, h2, hgroup, .party-chip { overflow-wrap: anywhere }
.words { margin: 0; white-space: pre-line; overflow-wrap: anywhere }
.reply { padding-inline-start: 0.8rem; border-inline-start: 3px solid var(--kind) }
.dispute { padding-inline-start: 0.8rem; border-inline-start: 3px dashed var(--kind) }
.search { display: grid; gap: 0.5rem; grid-template-columns: minmax(0, 1fr) auto }
.search > .field-error { grid-area: 2 / 1 / auto / -1 }
.moved { display: grid; align-items: center; gap: 0.5rem; grid-template-columns: minmax(0, 1fr) auto; overflow-wrap: anywhere }
.short-form { max-width: 30rem }

/* An unsent form that can't be put back is quoted above the screen. */
main > .draft { width: 100%; max-width: 44rem; margin-inline: auto; padding: 0.8rem; border: 2px solid var(--star); border-radius: var(--radius); overflow-wrap: anywhere }

.sign-in { width: 100%; max-width: 24rem; margin-inline: auto }
.sign-in button { width: 100% }
.signed-out { visibility: hidden }
.sign-in-again { width: 26rem; border: 0; background: none; box-shadow: none }
.sign-in-again[open] { display: grid; gap: 1rem }
.sign-in-again > .row { order: -1 }
.sign-in-again::backdrop { background: var(--background) }
fieldset[name=code] { display: contents }
