.welcome {
  display: grid;
  grid-template-columns: repeat(auto-fit, minmax(min(20rem, 100%), 1fr));
  gap: 2rem;
  align-items: center;
  min-height: 75dvh;
}
h1 { margin-bottom: 0.5rem; font-size: clamp(2rem, 5vw, 3.4rem); line-height: 1.08; color: var(--primary-text) }
p { display: flex; align-items: center; gap: 0.75rem; font-size: 1.1rem }
