.panels { display: grid; grid-template-columns: repeat(auto-fit, minmax(min(100%, 16rem), 1fr)); gap: 1rem }

.totals { grid-template-columns: repeat(auto-fit, minmax(7rem, 1fr)); margin-bottom: 1rem }
.totals div { display: block }
.totals dd { margin: 0; color: var(--tone, inherit); font-size: 2.2rem; font-weight: 700; line-height: 1.1 }

ul { display: grid; gap: 0.7rem; margin: 0; padding: 0; list-style: none }
ul:empty { display: none }
li { display: flex; align-items: center; gap: 0.7rem; margin: 0 }
li div { display: grid; flex: 1; line-height: 1.3 }
li small { color: var(--muted-foreground) }

h3, summary { color: var(--muted-foreground); font-family: var(--font-sans); font-size: 0.85rem; font-weight: 600 }
details ul { margin-top: 0.7rem }
