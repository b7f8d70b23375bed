.remedies { display: grid; gap: 0.7rem; }
.remedies div { display: grid; align-content: start; gap: 0.25rem; }
.remedies small { color: var(--dim); line-height: 1.3; text-align: center; text-wrap: balance; }

.erase { width: min(40rem, 100vw); }
.segmented { flex-wrap: wrap; margin-block: 0.75rem; }
#erase-effect { min-height: 3em; margin-block: 0.75rem; }
footer { justify-content: end; }

@media (width < 60rem) {
  .remedies { display: flex; flex-wrap: wrap; }
  .remedies div { flex: 1 1 10.5rem; }
}
