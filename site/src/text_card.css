.text {
  --level: var(--new-ink);
  position: relative;
  display: grid;
  grid-template-columns: auto minmax(0, 1fr) auto;
  align-items: center;
  gap: 0.5rem 1rem;
  padding: 1rem 0.75rem 1rem 1.1rem;
  transition: border-color 0.15s, box-shadow 0.15s;
}

.text:has(a:hover) { border-color: var(--level); box-shadow: 0 4px 16px rgb(60 30 0 / 0.1); }

.level-easy, .done { --level: var(--known-ink); }
.level-within_reach { --level: var(--phrase-ink); }
.level-stretch { --level: light-dark(#a35a00, #f0b35a); }

h3 { margin: 0; font-size: 1.25rem; overflow-wrap: anywhere; }
h3 a { color: inherit; text-decoration: none; }

/* The whole card is the link, apart from its buttons. */
h3 a::after { content: ""; position: absolute; inset: 0; z-index: 1; }
button { position: relative; z-index: 2; }
button.icon { color: var(--muted-foreground); }

.facts { margin: 0.15rem 0 0; color: var(--muted-foreground); font-size: 0.9rem; }
.facts > * { display: inline-block; }
.facts b { color: var(--level); }

.tips { display: flex; flex-wrap: wrap; align-items: center; gap: 0.4rem; grid-column: 2 / -1; }
.tips span { color: var(--muted-foreground); font-size: 0.9rem; }
.tips button { max-width: 100%; overflow: hidden; font: 1rem var(--font-reading); }

.ring { display: grid; place-items: center; width: 4.5rem; }
.ring > * { grid-area: 1 / 1; }
.ring span { font-size: 1.05rem; font-weight: 700; }
.ring svg { width: 100%; rotate: -90deg; fill: none; stroke: var(--muted); stroke-width: 4; }
.ring circle { transition: stroke-dasharray 0.5s; }
.hoped { stroke: var(--level); opacity: 0.28; }
.reached { stroke: var(--level); }

.done { padding-block: 0.4rem; color: var(--level); }
.done h3 { color: var(--foreground); font-size: 1.05rem; }

@media (width >= 36rem) {
  .text:has(.tips) .ring { grid-row: span 2; }
}

@media (width < 36rem) {
  .ring { width: 3.75rem; }
  .tips { grid-column: 1 / -1; }
  .tips span { width: 100%; }
}
