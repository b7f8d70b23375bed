.carried {
  position: fixed;
  z-index: 5;
  width: 3rem;
  border-radius: 0.45rem;
  background: var(--paper);
  box-shadow: 0 0 0 2px var(--singer), 0 8px 20px #000a;
  color: var(--ink);
  font: italic 700 1.3rem / 4rem var(--font-heading);
  text-align: center;
  translate: -50% -75%;
  rotate: -6deg;
  pointer-events: none;
}
