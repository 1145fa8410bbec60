.round {
  position: relative;
  display: grid;
  grid-template-columns: repeat(auto-fit, minmax(min(20rem, 100%), 1fr));
  gap: 1rem 2rem;
  align-items: center;
}
.round .stack { --gap: 0.5rem }
h3 { font-size: 1.15rem; overflow-wrap: anywhere }
.round:hover { border-color: var(--ring) }
.round h3 a { color: inherit; text-decoration: none }

/* The title's link covers the whole card. */
.round h3 a::after { content: ""; position: absolute; inset: 0 }
.fund { font: 600 1.9rem var(--font-heading); color: var(--primary-text) }
.next { display: flex; align-items: center; gap: 0.4rem; font-weight: 600 }
.preview { margin: 0; padding: 0.6rem 1rem; border-radius: var(--radius); background: var(--muted) }
.preview li { display: flex; flex-wrap: wrap; gap: 0 1rem; margin: 0; padding-block: 0.15rem }
.preview span { flex: 1 1 6rem; overflow-wrap: anywhere }
.preview strong { margin-inline-start: auto }
