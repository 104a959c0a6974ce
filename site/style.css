@import "stet/look";

/* Batik indigo on warm grays, with gold for the stars. */
@palette { color: #3730a3; gray: warm }

:root {
  --radius: 10px;
  --font-size: 15px;
  --star: light-dark(#e59400, #fbbf24);
}

.brand { display: flex; align-items: center; gap: 0.5rem; color: inherit; font-weight: 650; text-decoration: none }
.brand svg { color: var(--star); fill: currentColor }
.account { margin-inline-start: auto; color: inherit; text-decoration: none }
.short-form { max-width: 30rem }

.sign-in { width: 100%; max-width: 24rem; margin-inline: auto }
.signed-out { visibility: hidden }
.sign-in-again { width: 26rem; border: 0; background: none; box-shadow: none }
.sign-in-again[open] { display: grid; gap: 1rem }
.sign-in-again > .row { order: -1 }
.sign-in-again::backdrop { background: var(--background) }
fieldset[name=code] { display: contents }
