.classes {
  display: grid;
  grid-template-columns: repeat(auto-fill, minmax(7.2rem, 1fr));
  gap: 0.5rem;
  outline: none;
}

button {
  display: grid;
  align-content: start;
  justify-items: center;
  gap: 0;
  height: auto;
  border: 1px solid var(--border);
  padding: 0.55rem 0.3rem;
  line-height: 1.3;
  white-space: normal;
}

button:not(:hover) { background: var(--sheet) }
b { color: var(--thread); font-size: 1.35rem }
span { font-size: 1.05rem }
small { color: var(--muted-foreground); font-size: 0.75rem; font-weight: 400 }
