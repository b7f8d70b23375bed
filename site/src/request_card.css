.request {
  --diagram: 6.5rem;
  display: grid;
  justify-items: center;
  gap: 0.75rem;
  padding: 1.75rem 1.4rem 1.4rem;
  border-radius: 9rem 9rem 0.8rem 0.8rem;
  background: var(--paper);
  box-shadow: inset 0 0 0 7px #f7ecd4, inset 0 0 0 8px #b9975588, var(--glow, 0 10px 30px #0008);
  color: var(--ink);
  text-align: center;
  animation: deal 0.5s ease-out;
  transition: box-shadow 0.5s;
}

.request.met { --glow: 0 0 0 3px var(--gold), 0 0 44px #f3c96988; }
.eyebrow { color: #7a5a1c; }
h2 { margin: 0; font-size: 1.9rem; line-height: 1.15; }
.rule { margin: 0; color: #4a4058; font: 1.05rem / 1.3 var(--font-heading); text-wrap: balance; }
.stand-in { margin: 0; color: #7a5a1c; font: italic 1rem / 1.3 var(--font-heading); }

.progress { display: grid; justify-items: center; gap: 0.6rem; }
.progress strong { display: flex; align-items: center; gap: 0.3rem; }
/* "Eased" shares the count's line, since a small phone has no room for another. */
.count { display: flex; align-items: center; gap: 0.5rem; }
.eased { padding-inline: 0.45em; border-radius: 0.4rem; background: #7a5a1c; color: #fbf3e0; font: italic 700 1em / 1.2 var(--font-heading); }
.unsingable { margin: 0; color: #9a1f2e; font: italic 1rem / 1.15 var(--font-heading); text-wrap: balance; }
.pips { display: flex; flex-wrap: wrap; justify-content: center; gap: 0.55rem; }
.pips i { width: 0.75rem; height: 0.75rem; border: 1.5px solid #8a6414; rotate: 45deg; transition: background 0.3s; }
.pips .lit { background: #dfa21f; }

.reckoning { display: grid; gap: 0.25rem; margin: 0; padding: 0 0.4rem; color: var(--dim); }
.reckoning div { display: flex; grid-column: 1 / -1; align-items: baseline; justify-content: space-between; }
dt, dd { margin: 0; color: inherit; font: inherit; font-variant-numeric: tabular-nums; }
.won { color: var(--gold); }
.lost { color: var(--sour); }

.sum {
  margin-top: 0.2rem;
  padding-top: 0.35rem;
  border-top: 1px solid var(--line);
  color: var(--foreground);
  font: 1.4rem var(--font-heading);
}

@media (height < 46rem) {
  .request { --diagram: 4.5rem; gap: 0.4rem; padding-block: 1.1rem; }
  .eyebrow { display: none; }
}

@media (width < 60rem) {
  .request {
    --diagram: 4rem;
    grid-template-columns: auto 1fr;
    place-items: center start;
    gap: 0.25rem 0.8rem;
    padding: 0.9rem 1rem;
    border-radius: 0.8rem;
    text-align: start;
  }

  .request :global(.diagram) { grid-row: span 2; }
  .eyebrow { display: none; }
  h2 { font-size: 1.3rem; }
  .rule { font-size: 0.95rem; line-height: 1.15; }
  .progress { justify-items: start; gap: 0.2rem; }
  .pips { display: none; }
}

@media (width < 40rem) {
  .request { --diagram: 3.25rem; gap: 0 0.6rem; padding: 0.5rem 0.7rem; box-shadow: inset 0 0 0 3px #f7ecd4, inset 0 0 0 4px #b9975588, var(--glow, 0 10px 30px #0008); }
  h2 { font-size: 1.15rem; line-height: 1.1; }
  .rule, .stand-in, .unsingable { margin: 0; font-size: 0.82rem; line-height: 1.1; }
  /* Two lines are kept, so that the cards don't move from round to round. */
  .rule { min-height: 2.2em; align-content: center; }
  .progress { gap: 0; font-size: 0.82rem; line-height: 1.3; }
}
