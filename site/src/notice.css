/* Its room is kept while it's empty, so that nothing moves when a message comes or goes. */
.notice { min-height: 1.5rem; margin-bottom: 0.3rem; align-content: center; text-align: center; }
p { max-width: none; margin: 0; font-weight: 600; line-height: 1.15; overflow-wrap: anywhere; text-wrap: balance; animation: appear 0.3s; }
.tone-success { color: var(--gold); }
.tone-error { color: var(--sour); }

@media (width < 60rem) {
  .notice { min-height: 2.3em; margin-bottom: -0.4rem; font-size: 0.8rem; }
}
