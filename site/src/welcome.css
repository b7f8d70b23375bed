.welcome {
  --portrait: 24vh;
  display: grid;
  place-content: center stretch;
  justify-items: center;
  gap: clamp(1.25rem, 4.5vh, 3rem);
  width: 100%;
  max-width: 66rem;
  min-height: calc(100dvh - 3rem);
  margin: 0 auto;
  text-align: center;
}

.eyebrow { color: var(--gold); }
h1 { margin: 0.3rem 0; font-size: clamp(2.3rem, 7vw, 4.75rem); font-style: italic; font-weight: 400; line-height: 1.1; }
.lead { max-width: none; color: var(--dim); font: 1.3rem / 1.3 var(--font-heading); }
.row { justify-content: center; }
.row button { min-width: 9rem; min-height: 2.9rem; }

.steps { display: flex; flex-wrap: wrap; justify-content: center; gap: 1rem 3rem; margin: 0; padding: 0; list-style: none; }
.steps li { width: 16rem; margin: 0; color: var(--dim); }
h2 { margin: 0 0 0.2rem; color: var(--foreground); font-size: 1.25rem; }
