.feedback {
  display: grid;
  grid-template-columns: repeat(auto-fit, minmax(min(100%, 24rem), 1fr));
  align-items: start;
  gap: 1.25rem 2rem;
  border-top: 3px solid var(--bead);
  background: color-mix(in srgb, var(--bead) 8%, var(--sheet));
}

.verdict { display: grid; gap: 1rem }
h2 { display: flex; align-items: center; gap: 0.5rem; color: var(--tone); font-size: 1.45rem }
p { max-width: 46rem; margin-top: 0.3rem }
button { justify-self: start }
