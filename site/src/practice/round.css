.string {
  display: flex;
  gap: 0.3rem;
  padding-inline: 0.6rem;
  background: linear-gradient(var(--input), var(--input)) center / 100% 2px no-repeat;
}

.string .bead { --size: 1.25rem; opacity: 1 }

@media (prefers-reduced-motion: no-preference) {
  .threaded { animation: thread-on 0.4s ease-out }
}

@keyframes thread-on {
  from { scale: 0.2; translate: 1.5rem }
}

/* On a phone the beads speak for themselves, and leave room for the button beside them. */
@media (max-width: 40rem) {
  .string { gap: 0.15rem; padding-inline: 0.3rem }
  .string .bead { --size: 0.8rem }
  .count { position: absolute; clip-path: inset(50%) }
}

.praise { display: grid; outline: none }
.praise span { color: var(--thread); font-size: 2.6rem }
.praise small { font-size: 1rem; font-weight: 400 }

.tally { display: flex; justify-content: center; gap: clamp(1rem, 6vw, 3.5rem); margin: 0 }
.tally div { display: flex; flex-direction: column-reverse; color: var(--tone) }
.tally dt { color: inherit }
.tally dd { margin: 0; font-size: 2.2rem; font-weight: 700; line-height: 1.1 }

.sentences {
  display: grid;
  grid-template-columns: repeat(auto-fit, minmax(min(100%, 24rem), 1fr));
  gap: 0.9rem 2.5rem;
  border-top: 1px dashed var(--border);
  list-style: none;
}

li { display: flex; align-items: baseline; gap: 0.7rem; margin: 0 }
li .bead { top: 0.15rem }
li div { display: grid; flex: 1 }
li [lang] { font-size: 1.1rem }
.outcome { color: var(--tone); white-space: nowrap }
