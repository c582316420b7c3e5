.classes {
  display: grid;
  grid-template-columns: repeat(auto-fill, minmax(7.2rem, 1fr));
  gap: 0.5rem;
  outline: none;
}

.tile {
  display: grid;
  align-content: start;
  justify-items: center;
  gap: 0;
  height: auto;
  border: 1px solid var(--border);
  padding: 0.55rem 0.3rem;
  line-height: 1.3;
  white-space: normal;
}

.tile:not(:hover) { background: var(--sheet) }
b { color: var(--thread); font-size: 1.35rem }
span { font-size: 1.05rem }
small { color: var(--muted-foreground); font-size: 0.75rem; font-weight: 400 }

/* On a phone, all the tiles fit on the screen together. The focus scrolls them into view, with room
   for their question above and the bar of links below. */
@media (max-width: 40rem) {
  .classes {
    grid-template-columns: repeat(auto-fill, minmax(4.25rem, 1fr));
    gap: 0.3rem;
    scroll-margin-block: 9rem 5rem;
  }

  .tile { padding: 0.3rem 0.15rem; line-height: 1.15 }
  b { font-size: 1.15rem }
  span { font-size: 0.85rem }
  small { font-size: 0.7rem }

  /* The teacher can make these any length. */
  span, small {
    display: -webkit-box;
    overflow: hidden;
    overflow-wrap: anywhere;
    -webkit-box-orient: vertical;
    -webkit-line-clamp: 2;
  }
}
