[lang] { font-size: 1.1rem }

mark {
  display: inline-flex;
  align-items: baseline;
  gap: 0.3rem;
  margin-left: -0.45rem;
  padding: 0 0.45rem;
  border-radius: 8px;
  background: color-mix(in srgb, var(--bead) 22%, transparent);
  color: var(--foreground);
}

mark small { color: var(--tone); font-size: 0.72rem }
