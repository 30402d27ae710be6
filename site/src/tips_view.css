.totals { display: grid; grid-template-columns: 1fr 1fr; gap: 0.75rem; }
.totals p { margin: 0; padding: 0.7rem 1rem; border-radius: var(--radius); font-size: 0.9rem; }
.totals b { display: block; font: 700 2rem / 1.15 var(--font-heading); }
.known { background: var(--known-wash); color: var(--known-ink); }
.marked { background: color-mix(in srgb, var(--marked-wash) 60%, transparent); color: var(--marked-ink); }

.helpful { padding: 1.1rem 1.1rem 0.8rem; outline: none; }
h2 { font-size: 1.25rem; }
.muted { margin-top: 0.2rem; font-size: 0.9rem; }

ol { margin: 0.5rem 0 0; padding: 0; list-style: none; }
li { display: grid; grid-template-columns: minmax(0, 1fr) auto; align-items: center; gap: 0.75rem; }

.tip {
  display: grid;
  grid-template-columns: minmax(0, max-content) minmax(0, 1fr) auto;
  align-items: baseline;
  gap: 0.2rem 0.5rem;
  padding: 0.5rem 0;
  text-align: start;
  cursor: pointer;
}

.name, .meaning { overflow: hidden; text-overflow: ellipsis; white-space: nowrap; }
.name { font: 1.15rem var(--font-reading); }
.tip:hover .name { text-decoration: underline; }
.meaning { color: var(--marked-ink); font-size: 0.85rem; font-style: italic; }
.times { color: var(--muted-foreground); font-size: 0.8rem; }
.bar { grid-column: 1 / -1; height: 4px; border-radius: 2px; background: var(--marked-edge); }
