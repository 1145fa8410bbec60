@import "stet/look";

/* The build works out the page's colors from this one. `stet doc PAGE-PARTS.look` has the other settings, and the classes. */
@palette { color: #2f6b4f; gray: warm }

:root {
  --font-heading: "Iowan Old Style", "Palatino Linotype", Charter, Georgia, serif;
  --font-size: 15px;
  --average: light-dark(#c9822b, #e0a458);
}

h1, h2, .lead, .cause { overflow-wrap: anywhere }
p.limit { overflow-wrap: normal }
.lead { max-width: 44rem; font-size: 1.05rem; white-space: pre-line }
.stack > p, .balance > p, p.limit { margin: 0 }
.me { display: flex; align-items: center; gap: 0.5rem; color: inherit; text-decoration: none }

.sign-in { width: 100%; max-width: 24rem; margin-inline: auto }
.signed-out { visibility: hidden }
.sign-in-again { width: 26rem; border: 0; background: none; box-shadow: none }
.sign-in-again[open] { display: grid; gap: 1rem }
.sign-in-again > .row { order: -1 }
.sign-in-again::backdrop { background: var(--background) }
fieldset[name=code] { display: contents }
