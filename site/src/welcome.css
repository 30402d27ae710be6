main {
  display: grid;
  grid-template-columns: 1fr 1fr;
  align-content: start;
  align-items: center;
  gap: 4rem;
  width: 100%;
  max-width: 71rem;
  margin-inline: auto;
  padding: 4.5rem 1.5rem 3rem;
}

.pitch { --gap: 1.25rem; }
h1 { font-size: clamp(2.1rem, 4.4vw, 3.3rem); line-height: 1.08; }
.lead { color: var(--muted-foreground); font-size: 1.2rem; }
.row { --gap: 0.6rem; }
.row > * { min-height: 2.9rem; padding-inline: 1.25rem; }
.privacy { display: flex; align-items: center; gap: 0.5rem; font-size: 0.9rem; }

.sample {
  padding: 2.25rem 2.25rem 2rem;
  background: var(--weave) top / auto 12px repeat-x, var(--card);
  box-shadow: 0 18px 50px rgb(90 45 0 / 0.16);
  rotate: 1.2deg;
}

ol {
  display: grid;
  grid-column: 1 / -1;
  grid-template-columns: repeat(auto-fit, minmax(15rem, 1fr));
  gap: 1.5rem 2.5rem;
  margin: 0;
  padding: 2rem 0 0;
  border-top: 1px solid var(--border);
  list-style: none;
}

li { display: grid; grid-template-columns: auto 1fr; align-items: center; align-content: start; gap: 0.3rem 0.6rem; margin: 0; color: var(--primary-text); }
li h2 { margin: 0; font-size: 1.25rem; }
li p { grid-column: 1 / -1; margin: 0; color: var(--muted-foreground); }

@media (width < 52rem) {
  main { grid-template-columns: minmax(0, 1fr); gap: 2rem; padding: 1.75rem 1.25rem; }
  .lead { font-size: 1.05rem; }
  .row > * { flex: 1 1 auto; }
  .sample { padding: 1.5rem 1.25rem 1.25rem; }
}
