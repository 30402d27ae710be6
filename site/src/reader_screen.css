.reader {
  display: grid;
  grid-template-columns: minmax(0, 44rem) 22rem;
  justify-content: center;
  align-items: start;
  gap: 1.5rem;
  padding: 1.5rem 1.5rem 3rem;
}

.sheet { padding: 1.75rem 2.5rem 2rem; }

header {
  display: flex;
  flex-wrap: wrap;
  align-items: center;
  justify-content: space-between;
  gap: 0 1rem;
  margin-bottom: 0.75rem;
}

h1 { min-width: 0; margin: 0; font-size: 1.7rem; overflow-wrap: anywhere; }
.pager { display: flex; align-items: center; gap: 0.25rem; color: var(--muted-foreground); }

.panel, .legend { position: sticky; top: 5rem; grid-area: 1 / 2; padding: 1.25rem; }

.panel {
  display: grid;
  grid-template-columns: minmax(0, 1fr);
  gap: 1rem;
  max-height: calc(100dvh - 6.5rem);
  overflow-y: auto;
  overscroll-behavior: contain;
  border: 1px solid var(--border);
  border-radius: var(--radius);
  background: var(--card);
  box-shadow: 0 8px 30px rgb(60 30 0 / 0.12);
}

.hint { margin: 0 0 0.5rem; color: var(--primary-text); font-weight: 600; }

.legend { display: grid; gap: 1rem; }
.legend h2 { font-size: 1.2rem; }
.legend dl { display: grid; grid-template-columns: auto 1fr; align-items: baseline; gap: 0.7rem 1rem; }
.legend dt { color: var(--foreground); font: 1.15rem var(--font-reading); }
.legend dd { margin: 0; color: var(--muted-foreground); }
.legend .word { padding: 0 0.15em; border-radius: 0.25em; }

@media (width >= 60rem) {
  .has-panel .legend, .hint { display: none; }
}

/* On a phone the card lies along the bottom, and the text can still be tapped above it. */
@media (width < 60rem) {
  .reader { --panel-room: 56dvh; grid-template-columns: minmax(0, 44rem); gap: 0; padding: 0.75rem; }
  .reader.has-panel { padding-bottom: var(--panel-room); }
  .sheet { padding: 1rem 1.1rem 1.25rem; }
  h1 { font-size: 1.35rem; }
  .legend { position: static; grid-area: auto; }

  .panel {
    position: fixed;
    inset: auto 0 0;
    z-index: 100;
    max-height: 52dvh;
    padding: 0.75rem 1rem 1rem;
    border-radius: 1rem 1rem 0 0;
    box-shadow: 0 -8px 30px rgb(30 15 0 / 0.25);
  }
}
