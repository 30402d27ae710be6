main { max-width: 56rem; }
.sheet { padding: 1rem; }
.name { font: 1.15rem var(--font-reading); text-align: start; cursor: pointer; }
small { display: block; }
.meaning { color: var(--marked-ink); font-style: italic; overflow-wrap: anywhere; }

@media (width < 36rem) {
  .sheet { padding: 0.5rem; }
}
