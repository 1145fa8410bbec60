form { max-width: none }
.receipt { display: flex; align-items: center; gap: 0.75rem }
.receipt p { flex: 1; max-width: none }

.entry {
  display: grid;
  grid-template-columns: minmax(0, 5fr) minmax(0, 4fr) 3.5rem 10.5rem;
  gap: 0.5rem 1rem;
  align-items: center;
  padding-block: 0.8rem;
  border-top: 1px solid var(--border);
}
.entry input { width: 100%; min-width: 0; text-align: end; font-variant-numeric: tabular-nums }
.share { text-align: end }

/* This has a line of its own, so that a slider doesn't jump as it's dragged past the smallest grant. */
.misfit { grid-column: 1 / -1; margin: 0; text-align: end }

/* The balance stays in sight however many causes there are, and a field scrolls clear of it. */
input { scroll-margin-bottom: 9rem }
.tally {
  position: sticky;
  bottom: 0;
  display: flex;
  align-items: center;
  gap: 1.5rem;
  margin: -1rem -0.25rem;
  padding: 1rem 0.25rem;
  border-top: 1px solid var(--border);
  background: var(--card);
}
.balance { flex: 1; display: grid; gap: 0.4rem; font-weight: 600; overflow-wrap: anywhere }
.track { height: 0.5rem; border-radius: 1rem; background: var(--accent); overflow: hidden }
.track div { height: 100%; background: var(--chart-1); transition: width 0.15s }
.track .over { background: var(--destructive) }

@media (max-width: 40rem) {
  .entry { grid-template-columns: minmax(0, 1fr) 3rem 8.5rem; gap: 0.5rem }
  .entry :global(.cause) { grid-column: 1 / -1 }
  .tally { bottom: 3.5rem; gap: 0.75rem }
}
