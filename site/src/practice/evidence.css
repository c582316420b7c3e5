.evidence { width: 100%; margin: 0; border: 0; border-collapse: collapse; background: none; table-layout: fixed }
caption { padding: 0 0 0.4rem; color: var(--muted-foreground); font-size: 0.85rem; text-align: end; caption-side: top }
tr { border: 0; background: none }

th, td {
  position: relative;
  height: 2rem;
  padding: 0;
  border: 0;
  background: none;
  font-size: 0.8rem;
  text-align: center;
  vertical-align: middle;
}

.corner { width: 7.5rem }
.corner, tbody th { padding-right: 0.5rem; overflow: hidden; text-align: end; text-overflow: ellipsis; white-space: nowrap }
tbody th b { color: var(--foreground); font-size: 1.1rem }
tbody th small { font-size: 0.75rem; font-weight: 400 }
tbody td { box-shadow: inset 0 1px var(--border) }

/* The noun's own class is the green column. */
.own { background: color-mix(in srgb, var(--right) 15%, transparent) }
th.own { border-radius: 8px 8px 0 0; background: var(--right); color: var(--sheet); font-weight: 700 }

.bead { --size: 0.95rem; --bead: #a59c8c; margin: auto }
.strung .bead { --bead: #d92b5a }
.own .bead { --bead: #1f9d58 }

.strung::before {
  content: "";
  position: absolute;
  inset: 0 auto 0 calc(50% - 1px);
  border-left: 2px solid var(--tone);
}

@media (max-width: 40rem) {
  .corner { width: 4.4rem }
  tbody th small { display: block; font-size: 0.62rem; line-height: 1 }
  th { font-size: 0.7rem }
  .bead { --size: 0.8rem }
}
