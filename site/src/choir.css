.choir {
  display: grid;
  grid-template-columns: repeat(6, minmax(0, 1fr));
  gap: min(1rem, 1.2vw);
  width: 100%;
  margin: 0;
  padding: 0;
  list-style: none;
}

li { display: grid; justify-items: center; align-content: start; gap: 0.2rem; margin: 0; }
svg { width: min(100%, var(--portrait, 15vh)); overflow: visible; }
p { margin: 0; text-align: center; white-space: nowrap; }
b { font: italic 700 1.05rem var(--font-heading); }
span { color: var(--dim); font-size: 0.8rem; }

.window { fill: currentColor; fill-opacity: 0.1; stroke: currentColor; stroke-opacity: 0.45; transition: fill-opacity 0.4s; }
.figure { transform-origin: 50px 96px; transition: rotate 0.45s, scale 0.45s, opacity 1.2s; }
.fingers { fill: none; stroke: currentColor; stroke-width: 8.4; stroke-linecap: round; }
.palm { fill: currentColor; }
.robe { fill: color-mix(in srgb, currentColor 45%, var(--night)); }
.ruff { fill: none; stroke: #fbf3e0; stroke-width: 8; stroke-linecap: round; stroke-dasharray: 0 6.3; }
.face path { fill: none; stroke: var(--ink); stroke-width: 1.7; stroke-linecap: round; }
.face ellipse { fill: var(--ink); }
text { fill: #fff; font: italic 700 14px var(--font-heading); text-anchor: middle; animation: rise 0.6s ease-out forwards; }

.sounding .window { fill-opacity: 0.32; transition-duration: 0.08s; }
.sounding .figure { rotate: 4deg; scale: 1.05; transition-duration: 0.2s; }
.sounding:nth-child(even) .figure { rotate: -4deg; }
.learning .window { stroke-width: 2; stroke-opacity: 1; }

:is(.waiting, .erased) svg { color: #3d3569; }
:is(.waiting, .erased) b { color: var(--dim); font-weight: 400; }
:is(.waiting, .erased) .window { stroke: #554b8c; }
:is(.waiting, .erased) .ruff { stroke: #4d4480; }
.erased .figure { opacity: 0; }
.erased b { text-decoration: line-through; }

@keyframes rise { to { translate: 0 -10px; } }

@media (width < 40rem) {
  p { line-height: 1; }
  b { font-size: 0.9rem; }
  span { display: block; font-size: 0.7rem; }
}
