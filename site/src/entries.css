.set-list {
  --diagram: 2.4rem;
  display: grid;
  grid-template-columns: repeat(6, minmax(0, 1fr));
  gap: min(0.5rem, 0.8vw);
  margin: 0;
  padding: 0 0 1.1rem;
  list-style: none;
}

li { position: relative; display: grid; margin: 0; }

.entry {
  position: relative;
  display: grid;
  grid-template: 1fr auto / auto minmax(0, 1fr);
  place-items: center start;
  gap: 0 0.3rem;
  padding: 0.3rem 0.1rem 0.3rem 0.55rem;
  border: 1px solid var(--line);
  border-radius: 0.6rem;
  background: var(--card);
  outline-offset: -2px;
  text-align: start;
}

.entry :global(.diagram) { grid-row: span 2; }
.entry :global(.diagram .thread) { stroke-width: 2.2; }
.entry.past { border-color: transparent; background: none; color: var(--dim); }
[aria-current="step"] .entry { border-color: var(--gold); }
[aria-current="step"] .state { color: var(--gold); }
.entry[aria-pressed="true"] { border-color: var(--ahead); background: #274a6b; }
.entry[aria-pressed="true"] :is(.state, .number) { color: var(--ahead); }
b { font: 700 0.9rem / 1.05 var(--font-heading); }
.state, .number { color: var(--dim); font-size: 0.75rem; line-height: 1.2; white-space: nowrap; }
.number { position: absolute; top: 0.15rem; left: 0.25rem; }

/* The warning hangs from its entry, in room that's kept for it, so that the board stays still. */
#warning { position: absolute; top: 100%; left: 50%; width: max-content; margin: 0; translate: -50%; }
li:last-child #warning { right: 0; left: auto; translate: none; }
li:has(#warning strong) .entry { border-color: var(--sour); }

#warning strong {
  display: block;
  padding-inline: 0.4rem;
  border-radius: 0.4rem;
  background: var(--sour);
  color: var(--ink);
  font: 700 0.75rem / 1.05rem var(--font-heading);
}

.look { max-width: none; margin: -0.5rem 0 -0.2rem; color: var(--dim); font: 0.95rem / 1.2 var(--font-heading); text-align: center; }
.look strong { color: var(--ahead); }
.look span { color: var(--foreground); }

@media (hover: hover) {
  button.entry:hover { border-color: var(--ahead); }
}

@media (width < 50rem), (60rem <= width < 72rem) {
  .set-list { --diagram: 2rem; }
  .entry { grid-template: auto 1fr auto / minmax(0, 1fr); place-items: center; gap: 0; padding: 0.1rem 0; text-align: center; }
  .entry :global(.diagram) { grid-row: auto; }
  b { font-size: 0.72rem; line-height: 1; }
  .state, .number { font-size: 0.68rem; }
}

@media (width < 72rem) {
  /* Two lines are kept, so that the board doesn't move when a look begins. */
  .look { min-height: 2.2em; margin-block: -0.35rem -0.2rem; align-content: center; font-size: 0.8rem; line-height: 1.1; }
  .look span { display: block; }
}
