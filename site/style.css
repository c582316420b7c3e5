@import "stet/look";

@palette { color: #1f4fb5; gray: warm }

/* The colors are those of glass beads. Each outcome keeps its color all over the page. */
:root {
  --radius: 12px;
  --font-size: 16px;
  --font-heading: "Iowan Old Style", Charter, Georgia, "Liberation Serif", serif;
  --paper: light-dark(#f8f2e7, #17140f);
  --sheet: light-dark(#fffdf9, #221e18);
  --thread: light-dark(#1f4fb5, #8fb2ff);
  --right: light-dark(#17713f, #62d394);
  --wrong-class: light-dark(#b81f4b, #ff8aa8);
  --wrong-form: light-dark(#975500, #f7bd54);
}

body, .shell { background: var(--paper) }
main.flow { max-width: 64rem }
[lang="zu"] { font-family: var(--font-heading) }

.is-right { --tone: var(--right); --bead: #1f9d58 }
.is-wrong_class { --tone: var(--wrong-class); --bead: #d92b5a }
.is-wrong_form { --tone: var(--wrong-form); --bead: #f2ac1d }
.is-unclear { --tone: var(--thread); --bead: #2f66db }

.band {
  height: 14px;
  background:
    conic-gradient(from 135deg at 14px 0, #f2ac1d 90deg, transparent 0) 0 0 / 112px 14px,
    conic-gradient(from 135deg at 42px 0, #d92b5a 90deg, transparent 0) 0 0 / 112px 14px,
    conic-gradient(from 135deg at 70px 0, #fffdf9 90deg, transparent 0) 0 0 / 112px 14px,
    conic-gradient(from 135deg at 98px 0, #1f9d58 90deg, transparent 0) 0 0 / 112px 14px,
    #17306b;
}

.brand { font-family: var(--font-heading); font-size: 1.25rem }

/* A card with a band of beadwork along its top. */
.sheet-card {
  --inset: clamp(1rem, 4vw, 2.25rem);
  overflow: hidden;
  border: 1px solid var(--border);
  border-radius: 18px;
  background: var(--sheet);
  box-shadow: 0 10px 30px -18px rgb(60 40 0 / 0.45);
}

.sheet-card > :not(.band) { margin: 0; padding: 1.25rem var(--inset) }

/* The part of an exercise that asks its question. */
.sheet-card > .work { display: grid; gap: 1.1rem; max-width: none; padding-block: 1.75rem; text-align: center }
.work h1 { font-family: var(--font-sans); font-size: 1.05rem; font-weight: 600; letter-spacing: 0 }
.work .row { justify-content: center }

.bead {
  position: relative;
  display: block;
  flex: none;
  width: var(--size, 1.1rem);
  height: var(--size, 1.1rem);
  border-radius: 50%;
  background: radial-gradient(circle at 32% 28%, rgb(255 255 255 / 0.7), transparent 42%), var(--bead);
  box-shadow: inset -1px -2px 3px rgb(0 0 0 / 0.25);
}

.bead.hollow { border: 2px solid var(--input); background: var(--paper); box-shadow: none; opacity: 0.6 }

.panel {
  display: grid;
  grid-template-columns: minmax(0, 1fr);
  align-content: start;
  gap: 0.9rem;
  padding: 1.25rem;
  border: 1px solid var(--border);
  border-radius: 16px;
  background: var(--background);
}

/* A failed save is reported under the header, wherever she has scrolled to. Whatever is brought into
   view stays clear of the most room that those alerts can take. */
html:has(.save-alerts > *) { --alerts-height: 6.5rem; scroll-padding-top: calc(4.5rem + var(--alerts-height)) }
html:has(.save-alerts > * + *) { --alerts-height: 13rem }

.save-alerts {
  position: sticky;
  top: 3.25rem;
  z-index: 9;
  display: grid;
  gap: 0.25rem;
  max-height: var(--alerts-height);
  overflow-y: auto;
  background: var(--paper);
}

.save-alerts:not(:has(*)) { display: none }

.save-alerts .alert {
  margin: 0;
  padding: 0.5rem 0.75rem;
  border: 1px solid var(--input);
  font-size: 0.875rem;
  line-height: 1.35;
}

.dropped { display: flex; justify-content: space-between; align-items: center; gap: 0.75rem }
.dropped button { flex: none }

.alert { max-width: none }
.panel > * { margin-block: 0 }
.forms td { padding-block: 0.25rem }
.forms .class-number { padding-left: 0.5rem; color: var(--thread); font-weight: 700 }
dialog.wide-dialog { width: min(60rem, 100% - 1.5rem); max-width: none }
dialog.wide-dialog p { max-width: none; font-size: 0.9rem }

/* The teacher's forms. */
form.editor { max-width: none }
.editor .fields { display: grid; grid-template-columns: repeat(auto-fit, minmax(12rem, 1fr)); gap: 1rem }
.editor > .row { --gap: 0.5rem 1.5rem }
td [lang="zu"], input[lang="zu"] { font-size: 1.05rem }

/* Focusing the grid scrolls all of it into view, which would move a cell from under a double click. */
.forms:hover, .forms:hover [role="grid"] { scroll-margin-block: -20rem }

/* A refused paste is reported in view, in place of the grid's news of the one before. */
.refusal { position: sticky; bottom: 0.25rem; z-index: 5; border: 1px solid var(--input); pointer-events: none }
.grid-news:has(+ .refusal) { display: none }

@media (max-width: 40rem) {
  .refusal { bottom: 3.75rem }
}
