.board {
  --row: clamp(2.25rem, 5.3vh, 3.75rem);
  --bead: calc(var(--row) * 0.64);
  --count: 1.75rem;
  display: grid;
  grid-template-columns: 2.25rem minmax(0, 1fr);
  padding: 0.6rem 0.75rem 0.25rem 0.25rem;
  border: 1px solid var(--line);
  border-radius: 1rem;
  background: var(--panel);
  user-select: none;
}

.scale {
  display: grid;
  grid-template-rows: repeat(6, var(--row));
  place-items: center;
  color: var(--dim);
  font: italic 1.05rem var(--font-heading);
}

.scale .picked { color: var(--singer); font-weight: 700; }

.beats { position: relative; display: grid; grid-template-columns: repeat(8, minmax(0, 1fr)); }

.beat {
  position: relative;
  display: grid;
  grid-template: repeat(6, var(--row)) var(--count) / minmax(0, 1fr);
  align-items: stretch;
  gap: 0;
  padding: 0;
  border-radius: 0.6rem;
  opacity: 1;
  touch-action: pan-y pinch-zoom;
  transition: background-color 0.35s;
}

.beat:nth-of-type(even) { background-color: #ffffff06; }
.beat.now { background-color: #f3c9691f; transition-duration: 0.05s; }
.beat.now .count { color: var(--gold); font-weight: 700; }
.beat.now .voices { scale: 1.15; transition-duration: 0.08s; }
.beat:disabled { cursor: default; }
.count { place-self: center; color: var(--dim); font-size: 0.8rem; }

.cell {
  position: relative;
  display: grid;
  grid-template: 100% / 100%;
  place-items: center;
  background: linear-gradient(var(--line), var(--line)) center / 100% 1px no-repeat;
}

/* A note is smaller than a fingertip, so its whole place takes hold of it. */
.movable { touch-action: none; }

.offer {
  position: absolute;
  inset: 4% 10%;
  border: 1.5px dashed var(--singer);
  border-radius: 2rem;
  opacity: 0.65;
}

.offer.sour {
  border-color: var(--sour);
  background: repeating-linear-gradient(135deg, #ff5c6a55 0 2px, transparent 2px 7px);
}

@media (hover: hover) {
  .beat:enabled:hover { background-color: #ffffff12; }
  .beat:hover .offer { border-style: solid; opacity: 1; }
}

.voices {
  position: relative;
  display: flex;
  flex-wrap: wrap;
  justify-content: center;
  padding: 2px;
  border-radius: 1.5rem;
  background: var(--panel);
  transition: box-shadow 0.25s, scale 0.3s;
}

.voices.counted { box-shadow: 0 0 0 2px var(--gold), 0 0 14px 2px color-mix(in srgb, var(--gold) 40%, transparent); }
.voices.sour { box-shadow: 0 0 0 2px var(--sour); }
.voices.crowd { --bead: min(var(--row) * 0.56, 4.2vw); }
.voices.crowd:has(> :nth-child(4)) { --bead: min(var(--row) * 0.4, 3vw); }

.bead {
  display: grid;
  place-items: center;
  width: var(--bead);
  height: var(--bead);
  border-radius: 50%;
  background: currentColor;
  animation: pop 0.25s ease-out;
  transition: border-radius 0.6s;
}

.bead b { color: var(--ink); font-size: calc(var(--bead) * 0.52); line-height: 1; }

/* A note keeps the corners of its card until it's recorded. */
.bead.draft { border-radius: 22%; box-shadow: inset 0 0 0 2px #fff; cursor: grab; }
.voices:has(.draft) { border-radius: 0.55rem; }

.clash {
  position: absolute;
  top: -0.55rem;
  z-index: 1;
  width: 1.1rem;
  border-radius: 50%;
  background: var(--sour);
  color: var(--ink);
  font: 700 0.95rem / 1.1rem var(--font-sans);
  text-align: center;
  pointer-events: none; /* It overlaps the note above, which a finger may want. */
  animation: pop 0.25s ease-out;
}

.threads { position: absolute; width: 100%; height: calc(var(--row) * 6); }
.threads path { fill: none; stroke-linecap: round; vector-effect: non-scaling-stroke; animation: appear 0.5s; }
.threads .counted { stroke: var(--gold); stroke-width: 3.5; }
.threads .spoiled { stroke: var(--sour); stroke-width: 2; stroke-dasharray: 2 7; }

@media (width < 40rem) {
  .board { --row: clamp(1.7rem, 4.2vh, 2.1rem); --count: 1.25rem; grid-template-columns: 1.6rem minmax(0, 1fr); padding: 0.25rem 0.25rem 0 0.1rem; }
  .clash { top: -0.4rem; width: 0.8rem; font-size: 0.75rem; line-height: 0.8rem; }
  .voices.crowd:has(> :nth-child(3)) { --bead: min(var(--row) * 0.4, 3vw); }
}
