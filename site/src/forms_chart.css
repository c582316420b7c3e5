[lang] { font-size: 1.1rem }

mark {
  display: inline-flex;
  align-items: baseline;
  gap: 0.3rem;
  margin-left: -0.45rem;
  padding: 0 0.45rem;
  border-radius: 8px;
  background: color-mix(in srgb, var(--bead) 22%, transparent);
  color: var(--foreground);
}

mark small { color: var(--tone); font-size: 0.72rem }

.more { display: flex; justify-content: end; align-items: center; gap: 0.3rem; color: var(--thread); font-weight: 600 }

/* A wider window has room for every column, once a long note wraps. */
.wraps { white-space: normal }
