@import "stet/look";

@palette { color: #6f5bd0 }

:root {
  --font-heading: "Iowan Old Style", "Palatino Linotype", Palatino, "Liberation Serif", Georgia, serif;
  --night: #14112a;
  --panel: #1c1838;
  --line: #37305e;
  --dim: #aaa2cc;
  --gold: #f3c969;
  --ahead: #8fe3ff;
  --sour: #ff6b78;
  --ink: #221a38;
  --paper: linear-gradient(#fbf3e0, #eedcb6);
}

body {
  min-height: 100dvh;
  background: radial-gradient(70rem 34rem at 45% -6rem, #3d2c6e, transparent) no-repeat, var(--night);
}

.chapel {
  /* The look's grays give way to the colors of the night. */
  --background: #1c1838;
  --card: #241f46;
  --popover: #241f46;
  --secondary: #332c60;
  --muted: #332c60;
  --accent: #3d356f;
  --border: #37305e;
  --muted-foreground: #b8b1d8;
  max-width: 80rem;
  margin: 0 auto;
  padding: 0 1.5rem 1rem;
  background: none;
}

h2 { font-family: var(--font-heading); }

.top { display: flex; flex-wrap: wrap; align-items: center; gap: 0 1rem; min-height: 3.25rem; }
.top h1 { margin: 0; font-size: 1.45rem; font-style: italic; font-weight: 400; }
.standing { display: flex; gap: 1.5rem; margin: 0 0 0 auto; color: var(--dim); white-space: nowrap; }
.standing b { display: inline-block; color: var(--gold); font: 700 1.45rem var(--font-heading); animation: pop 0.5s; }
.tools { display: flex; gap: 0.25rem; }
#play { min-width: 6rem; }

.table { display: grid; grid-template-columns: minmax(0, 1fr) 18.5rem; align-items: start; gap: 2rem; }
.stage, .lectern { display: grid; grid-template-columns: minmax(0, 1fr); gap: 0.85rem; }

/* During a round, the choir makes room for the set list. */
.stage:has(.set-list) { --portrait: 8.5vh; gap: 0.6rem; }

/* A later round's combinations earn nothing yet, so they aren't drawn in gold. */
.looking > div.board { --gold: var(--ahead); border-color: var(--ahead); }

.eyebrow { margin: 0; font-size: 0.7rem; font-weight: 600; letter-spacing: 0.18em; text-transform: uppercase; }

dialog h2 { font-size: 1.5rem; }

button.primary {
  min-height: 2.9rem;
  padding-inline: 1.5rem;
  border-color: transparent;
  background: var(--gold);
  color: var(--ink);
  font: 700 1.15rem var(--font-heading);
}

button.primary:enabled:hover { background: #ffdd8c; }
button.primary:disabled { background: var(--line); color: var(--dim); opacity: 0.7; }

@keyframes pop { from { scale: 0.3; } 70% { scale: 1.15; } }
@keyframes appear { from { opacity: 0; } }
@keyframes deal { from { opacity: 0; transform: translateY(1rem) rotate(3deg); } }

@media (width < 60rem) {
  /* It's all one column, with messages just under the board, where they're in view during play. */
  .chapel { display: grid; grid-template-columns: minmax(0, 1fr); gap: 0.4rem; padding: 0 0.6rem 1rem; }
  .table, .stage, .lectern { display: contents; }
  .top { order: -3; margin-bottom: -0.4rem; }
  .request { order: -2; }
  .stage > :is(hgroup, .choir, .set-list, .look, .board) { order: -1; }
  .stage > .board { margin-bottom: -0.4rem; }
  .reckoning { order: 2; }
}

/* In a short window, each singer stands beside their name. */
@media (width >= 60rem) and (height < 48rem) {
  .stage:has(.set-list) > .choir li { --portrait: 2.2rem; display: flex; align-items: center; justify-content: center; }
  .stage:has(.set-list) > .choir span { display: block; line-height: 1; }
}

/* A short phone has no room for the choir above the board, so it goes below the Record button. */
@media (width < 60rem) and (height < 50rem) {
  .stage:has(.set-list) > .choir, .remedies { order: 1; }
}

@media (width < 50rem) {
  .top { gap: 0.25rem; min-height: 2.75rem; }
  .top h1 { position: absolute; clip-path: inset(50%); }
  .standing { gap: 0.7rem; margin: 0 auto 0 0; font-size: 0.8rem; }
  .standing b { font-size: 1.15rem; }
  .tools { gap: 0; }
  .tools button { padding-inline: 0.5rem; }
  #play { min-width: 5.25rem; }
}

@media (prefers-reduced-motion: reduce) {
  *, ::before, ::after { animation: none !important; transition: none !important; }
}
