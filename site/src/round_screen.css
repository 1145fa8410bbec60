/* A figure is as wide as its sum, and takes a line of its own if it has to. */
.stats { display: flex; flex-wrap: wrap }
.stats > div { flex: 1 1 8rem }
.stats > .sum { min-width: fit-content }

.list li > :global(.cause) { flex: 1 1 12rem }
.list li > span { flex: 0 1 auto; white-space: normal }
