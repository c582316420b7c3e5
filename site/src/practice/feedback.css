.feedback {
  display: grid;
  gap: 1rem;
  border-top: 3px solid var(--bead);
  background: color-mix(in srgb, var(--bead) 8%, var(--sheet));
}

h2 { display: flex; align-items: center; gap: 0.5rem; color: var(--tone); font-size: 1.45rem }
p { max-width: 46rem; margin-top: 0.3rem }
button { justify-self: start }
