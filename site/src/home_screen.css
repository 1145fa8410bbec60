.rounds { display: grid; grid-template-columns: repeat(auto-fill, minmax(min(20rem, 100%), 1fr)); gap: 1rem }
.round { position: relative; --gap: 0.75rem; align-content: start }
.round:hover { border-color: var(--ring) }
.round h2 a { color: inherit; text-decoration: none }

/* The title's link covers the whole card. */
.round h2 a::after { content: ""; position: absolute; inset: 0 }
.fund { font: 600 1.9rem var(--font-heading); color: var(--primary-text) }
.next { display: flex; align-items: center; gap: 0.4rem; font-weight: 600 }
