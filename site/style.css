@import "stet/look";

/* The build works out the page's colors from this one. `stet doc PAGE-PARTS.look` has the other settings, and the classes. */
@palette { color: #2f6b4f; gray: warm }

:root {
  --font-heading: "Iowan Old Style", "Palatino Linotype", Charter, Georgia, serif;
  --font-size: 15px;

  /* Room for a sum is its length in characters times the width of one. A view sets that length as
     --fund-length, to make room for any of a round's sums, or as --sum-length, to fit just one.
     If you change a font or its size, change these two, and cell_character_width in
     site/src/results.stet. The tests in src/widths.tests fail if a sum is then cut off. */
  --award-character-width: 0.56rem;  /* in the chart's label for an award, which is 1rem and bold */
  --heading-character-width: 0.6;    /* in --font-heading, as a fraction of its size */

  --average: light-dark(#c9822b, #e0a458);
}

h1, h2, .lead, .cause { overflow-wrap: anywhere }
p.limit { overflow-wrap: normal }
.lead { max-width: 44rem; font-size: 1.05rem; white-space: pre-line }
.stack > p, .balance > p, p.limit { margin: 0 }
.me { display: flex; align-items: center; gap: 0.5rem; color: inherit; text-decoration: none }

.sign-in { width: 100%; max-width: 24rem; margin-inline: auto }
.signed-out { visibility: hidden }
.sign-in-again { width: 26rem; border: 0; background: none; box-shadow: none }
.sign-in-again[open] { display: grid; gap: 1rem }
.sign-in-again > .row { order: -1 }
.sign-in-again::backdrop { background: var(--background) }
fieldset[name=code] { display: contents }
