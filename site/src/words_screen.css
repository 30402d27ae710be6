main { max-width: 56rem; }
.sheet { --background: var(--card); padding: 1rem; }
.tools { flex-wrap: nowrap; }
.tools > :global(*) { min-width: 0; }
.name { overflow-wrap: anywhere; font: 1.15rem var(--font-reading); text-align: start; cursor: pointer; }
.sheet :global(.badge) { margin: 0; }
small { display: block; }
.meaning { color: var(--marked-ink); font-style: italic; overflow-wrap: anywhere; }

/* A word may break anywhere, so without this a long meaning would take its room. */
@media (width > 48rem) {
  .sheet :global(td:first-child) { min-width: 18rem; }
}

/* Here the rows are cards. The meaning goes under the word, as does a status that doesn't fit. */
@media (width <= 48rem) {
  .sheet :global(td) { flex: 0 1 auto; order: 0; width: auto; min-width: 0; padding-inline: 0; }
  .sheet :global(:is(tr, td))::before { content: none; }
  .sheet :global(td:first-child) { flex-grow: 1; }
  .sheet :global(td:has(.meaning)) { flex-basis: 100%; order: 1; }
  .sheet :global(td:has(.meaning:empty)) { display: none; }
}

@media (width < 36rem) {
  .sheet { padding: 0.75rem; }
  .sheet :global(.badge) { font-size: 0.75rem; }
}
