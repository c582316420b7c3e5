.frame { display: grid; padding-block: 0.2rem }

.hole {
  margin-inline: 1px;
  padding: 0.1rem 0.4rem;
  border-radius: 1rem;
  background: color-mix(in srgb, var(--thread) 13%, transparent);
  color: var(--thread);
  font: 600 0.72rem var(--font-sans);
  vertical-align: 0.1em;
}
