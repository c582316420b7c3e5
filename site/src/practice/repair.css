.start {
  display: flex;
  flex-wrap: wrap;
  justify-content: space-between;
  align-items: center;
  gap: 0.75rem 2rem;
  border-bottom: 1px dashed var(--border);
}

p { margin: 0 }
.zulu { font-size: 1.35rem }
.example { overflow-wrap: anywhere }
.example [lang] { font-size: 1.15rem }
.example b { color: var(--thread) }
.swap { display: flex; align-items: center; gap: 0.6rem }

.swap > span:not(.sr-only) {
  display: grid;
  padding: 0.35rem 0.9rem;
  border: 1px solid var(--border);
  border-radius: var(--radius);
  line-height: 1.25;
  text-align: center;
}

.swap b { font-size: 1.15rem }
.swap small { color: inherit }
.swap .old { color: var(--muted-foreground) }
.swap .old b { text-decoration: line-through 1px }
.swap .new { background: var(--thread); color: var(--sheet) }
