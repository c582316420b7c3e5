.chain {
  display: flex;
  flex-wrap: wrap;
  justify-content: center;
  align-items: end;
  row-gap: 0.75rem;
}

.word { position: relative; padding: 1.1rem 0.5rem 2.6rem }

.letters {
  display: flex;
  align-items: baseline;
  font-size: clamp(1.5rem, 4vw, 2.3rem);
  line-height: 1.35;
}

/* Each word draws the piece of the thread that passes under it. */
.word::before {
  content: "";
  position: absolute;
  inset: auto 50% 0.7rem 50%;
  border-top: 2px solid var(--thread);
}

.from-left::before { left: 0 }
.to-right::before { right: 0 }

.tag {
  position: absolute;
  bottom: 0;
  left: 50%;
  translate: -50%;
  padding: 0 0.55rem;
  border: 2px solid var(--thread);
  border-radius: 1rem;
  background: var(--sheet);
  color: var(--thread);
  font-size: 0.72rem;
  font-weight: 600;
  line-height: 1.25rem;
}

.word:has(.tag) { display: flex; justify-content: center; min-width: 6.25rem }
.tag.head { background: var(--thread); color: var(--sheet) }

.tag::before {
  content: "";
  position: absolute;
  bottom: 100%;
  left: calc(50% - 1px);
  height: 0.8rem;
  border-left: 2px solid var(--thread);
}

.noun { color: var(--thread); white-space: nowrap; animation: drop-in 0.45s ease-out }
.form, .given { font-weight: 700 }
.right, ins { color: var(--right); text-decoration: none }
.corrected { position: relative }

del {
  position: absolute;
  bottom: 92%;
  left: 50%;
  translate: -50%;
  color: var(--muted-foreground);
  font-size: 1.15rem;
  line-height: 1;
  text-decoration-color: var(--wrong-class);
}

ins { border-radius: 6px; background: color-mix(in srgb, var(--right) 14%, transparent) }

input {
  box-sizing: content-box;
  height: auto;
  min-height: 0;
  max-width: 50vw;
  margin: 0 2px -3px;
  padding: 0;
  border-width: 0 0 3px;
  border-radius: 8px 8px 3px 3px;
  border-color: var(--thread);
  background: color-mix(in srgb, var(--thread) 10%, transparent);
  font: inherit;
  font-weight: 700;
  text-align: center;
}

input::selection { background: color-mix(in srgb, var(--thread) 25%, transparent); color: var(--foreground) }
input[aria-invalid="true"] { border-color: var(--wrong-class); outline-color: var(--wrong-class) }

.translation { max-width: none; color: var(--muted-foreground); font-size: 1.1rem; text-align: center }

@keyframes drop-in {
  from { opacity: 0; translate: 0 -1.2rem }
}

@media (prefers-reduced-motion: reduce) {
  .noun { animation: none }
}
