.practice { display: grid; grid-template-columns: minmax(0, 1fr); gap: 0.9rem }
.toolbar { justify-content: space-between }

.legend {
  display: grid;
  grid-template-columns: repeat(auto-fit, minmax(15rem, 1fr));
  gap: 1rem 2rem;
  margin: 0.9rem 0.5rem 0;
  font-size: 0.9rem;
}

.legend div { display: block }
.legend dt { --size: 0.8rem; display: flex; align-items: center; gap: 0.45rem; color: var(--foreground); font-weight: 600 }
.legend dd { margin: 0.15rem 0 0; color: var(--muted-foreground) }
.legend [lang] { font-size: 1rem }
