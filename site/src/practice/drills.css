div.drill-bar, div.recall-bar {
  display: flex;
  flex-wrap: wrap;
  align-items: center;
  gap: 0.4rem 1.25rem;
  min-height: 3.2rem;
  padding-block: 0.6rem;
  background: color-mix(in srgb, var(--bead) 13%, var(--sheet));
}

.drill-bar strong, .recall-bar strong { margin-right: auto; color: var(--tone) }
.drill-bar .row { --gap: 0.35rem }

.featured { display: grid; max-width: none; margin: 0 }
.featured b { color: var(--thread); font-size: clamp(2rem, 6vw, 3rem); line-height: 1.2 }

.choices {
  display: grid;
  grid-template-columns: repeat(auto-fit, minmax(8.5rem, 1fr));
  gap: 0.75rem;
  outline: none;
}

.choice { display: grid; gap: 0; height: auto; padding: 1rem 0.25rem; border: 1px solid var(--border) }
.choice:not(:hover) { background: var(--paper) }
.choices b { font-size: 1.3rem }
.choices small { color: var(--muted-foreground) }
.choices .classmate { border: 2px solid var(--right); color: var(--right); opacity: 1 }
