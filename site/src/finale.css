hgroup { padding-block: 0.5rem; text-align: center; }
.eyebrow { color: var(--gold); }
h2 { margin: 0; outline: none; font-size: clamp(1.7rem, 4vw, 3rem); font-style: italic; font-weight: 400; animation: appear 1.5s; }
.keepsakes { justify-content: center; padding-block: 0.75rem; }
.keepsakes button { min-height: 2.9rem; }

.outcome {
  display: grid;
  grid-template-columns: minmax(0, 1fr);
  gap: 0.9rem;
  padding: 3.5rem 0.75rem 1.25rem;
  border: 1px solid #f3c96966;
  border-radius: 9rem 9rem 0.8rem 0.8rem;
  background: radial-gradient(12rem 9rem at 50% 7rem, #f3c9692b, transparent), var(--panel);
  animation: deal 0.6s ease-out;
}

.outcome p { max-width: none; margin: 0; text-align: center; }
#final-score { color: var(--gold); font: 700 5rem / 0.9 var(--font-heading); }
#praise { font: italic 1.15rem / 1.3 var(--font-heading); text-wrap: balance; }
#best { color: var(--dim); }
.outcome :global(:is(div, table, thead, tr, th, td)) { background: none; box-shadow: none; }
.outcome :global(:is(th, td)) { padding-inline: 0.5rem; white-space: nowrap; }
.outcome small { display: block; color: var(--dim); font-style: italic; line-height: 1.2; white-space: normal; }
