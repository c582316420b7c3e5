.pairings > div {
  display: grid;
  grid-template-columns: repeat(auto-fill, minmax(min(100%, 19rem), 1fr));
  gap: 0.6rem 1.25rem;
  max-height: 15rem;
  padding: 0.75rem;
  overflow-y: auto;
  border: 1px solid var(--border);
  border-radius: var(--radius);
}

label > span { display: grid; line-height: 1.3 }
[lang] { font-size: 1.05rem }
small { color: var(--muted-foreground); font-weight: 400 }
