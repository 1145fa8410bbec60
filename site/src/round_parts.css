/* A long sum shrinks to fit a card, allowing 0.6em for each character. */
.large-sum { font-size: min(1em, min(100vw - 4.5rem, 20rem) / (0.6 * var(--sum-length))) }
