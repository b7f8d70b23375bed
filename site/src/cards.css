.hand { display: grid; gap: 1rem; justify-items: center; }
#prompt { margin: 0; font: italic 1.1rem / 1.25 var(--font-heading); text-align: center; }
.cards { display: flex; justify-content: center; gap: min(1rem, 2vw); width: 100%; }

.note-card {
  display: grid;
  flex: 0 1 clamp(5rem, 12vh, 7.5rem);
  grid-template-columns: 100%;
  justify-items: center;
  gap: 0;
  min-width: 0;
  padding: 0.75rem 0.4rem 0.4rem;
  border-radius: 0.65rem;
  background: var(--paper);
  box-shadow: inset 0 0 0 4px #f7ecd4, inset 0 0 0 5px #b9975566, 0 6px 16px #0008;
  color: var(--ink);
  cursor: grab;
  touch-action: none;
  user-select: none;
  animation: deal 0.45s ease-out backwards;
  transition: translate 0.15s, box-shadow 0.15s;
}

svg { width: 78%; }
path { stroke: currentColor; opacity: 0.25; }
circle { fill: var(--singer); stroke: var(--ink); stroke-width: 1.5; }
strong { font: italic 700 1.8rem / 1.05 var(--font-heading); }
small { height: 0.9rem; color: inherit; font-size: 0.7rem; line-height: 1; white-space: nowrap; }

.note-card.placed { background: var(--panel); box-shadow: inset 0 0 0 1px var(--line); color: var(--dim); }

@media (hover: hover) {
  .note-card:hover { position: relative; translate: 0 -0.25rem; }
  /* This fills the gap that the card leaves, or a mouse on its lower edge would make it shake. */
  .note-card:hover::after { content: ""; position: absolute; inset: 100% 0 -0.35rem; }
}

.note-card[aria-pressed="true"] {
  translate: 0 -0.6rem;
  box-shadow: 0 0 0 3px var(--singer), 0 0 24px var(--singer);
}

@media (width < 40rem) {
  .hand { gap: 0.5rem; }
  .note-card { padding-top: 0.45rem; }
  /* Two lines are kept for the prompt, so that the cards don't move under a finger. */
  #prompt { min-height: 2.5em; align-content: center; font-size: 0.85rem; }
  strong { font-size: 1.4rem; }
}
