main { max-width: 56rem; }
.sheet { --background: var(--card); padding: 1rem; }
.tools { flex-wrap: nowrap; }
.tools > :global(*) { min-width: 0; }
.name { overflow-wrap: anywhere; font: 1.15rem var(--font-reading); text-align: start; cursor: pointer; }
.sheet :global(.badge) { margin: 0; }
small { display: block; }
.meaning { color: var(--marked-ink); font-style: italic; overflow-wrap: anywhere; }

@media (width < 36rem) {
  .sheet { padding: 0.75rem; }
  .sheet :global(:is(th, td)) { min-width: 0; padding-inline: 0.25rem; }
  .sheet :global(.badge) { font-size: 0.75rem; }
}
