[lang] { font-size: 1.1rem }

mark {
  margin-left: -0.45rem;
  padding: 0.2rem 0.45rem;
  border-radius: 8px;
  background: color-mix(in srgb, var(--bead) 22%, transparent);
  color: var(--foreground);
}

mark small { color: var(--tone); font-size: 0.72rem }
