.help { width: min(42rem, 100vw); }
header { display: flex; align-items: center; justify-content: space-between; margin: 0; }
h2 { margin: 0; }
p, figure { max-width: none; margin: 0.7rem 0 0; }
b { color: var(--gold); }
figure :global(div.board) { --row: 1.9rem; }
figcaption { margin-top: 0.3rem; color: var(--dim); text-align: center; }
