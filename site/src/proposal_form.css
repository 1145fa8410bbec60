form { max-width: none }
.receipt { display: flex; align-items: center; gap: 0.75rem }
.receipt p { flex: 1; max-width: none }

.entry {
  display: grid;
  grid-template-columns: minmax(11rem, 5fr) minmax(0, 4fr) 3.5rem auto;
  gap: 0.5rem 1rem;
  align-items: center;
  padding-block: 0.8rem;
  border-top: 1px solid var(--border);
}
.entry input { width: 100%; min-width: 0; text-align: end; font-variant-numeric: tabular-nums }
.share { text-align: end }

/* A ch follows the font by itself. The 4rem is for the currency's code and the padding. */
.field { width: calc(var(--fund-length) * 1ch + 4rem); min-width: 10.5rem; max-width: 100% }

/* This has a line of its own, so that a slider doesn't jump as it's dragged past the smallest grant. */
.misfit { grid-column: 1 / -1; margin: 0; text-align: end }

/* The balance stays in sight however many causes there are, and a field scrolls clear of it. */
input { scroll-margin-bottom: 9rem }
.tally {
  position: sticky;
  bottom: 0;
  display: flex;
  align-items: center;
  gap: 1.5rem;
  margin: -1rem -0.25rem;
  padding: 1rem 0.25rem;
  border-top: 1px solid var(--border);
  background: var(--card);
}
.balance { flex: 1; display: grid; gap: 0.4rem; font-weight: 600; overflow-wrap: anywhere }
.track { height: 0.5rem; border-radius: 1rem; background: var(--accent); overflow: hidden }
.track div { height: 100%; background: var(--chart-1); transition: width 0.15s }
.track .over { background: var(--destructive) }

@media (max-width: 40rem) {
  /* If the sums are long, a field goes beneath its slider, and the button beneath the balance. */
  .entry { display: flex; flex-wrap: wrap; justify-content: end; gap: 0.5rem }
  .entry :global(.cause), .misfit { width: 100% }
  .entry > input { flex: 1 1 3rem }
  .share { min-width: 3rem }
  .field { min-width: 8.5rem }
  .tally { bottom: 3.5rem; flex-wrap: wrap; justify-content: end; gap: 0.75rem }
  .balance { flex-basis: calc(var(--fund-length) * 1ch) }
  input { scroll-margin-bottom: 12rem }
}
