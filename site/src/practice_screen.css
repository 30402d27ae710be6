/* It fills a phone's window, so that the buttons are always under her thumb. */
.practice {
  flex: none;
  display: flex;
  flex-direction: column;
  gap: 0.75rem;
  width: 100%;
  max-width: 38rem;
  height: calc(100dvh - var(--look-bars));
  min-height: 20rem;
  margin-inline: auto;
  padding: 0.75rem;
}

header { display: flex; align-items: center; gap: 0.75rem; min-height: 2.5rem; }
h1 { margin: 0 auto 0 0; font-size: 1.35rem; }

.overview { display: grid; gap: 0.5rem; padding: 1rem 1.25rem; outline: none; }
.overview h2 { margin: 0; font-size: 1.4rem; }
.overview p { margin: 0; color: var(--muted-foreground); }
.overview .result { color: var(--known-ink); font: 700 1.2rem var(--font-heading); }
.left-out .button { justify-self: start; min-height: 2.75rem; }

.practice :global(.choices) { flex: none; display: grid; grid-auto-columns: 1fr; grid-auto-flow: column; gap: 0.75rem; margin-top: auto; }
.practice :global(.choices button) { min-height: 3.5rem; white-space: normal; }

@media (width > 48rem) {
  .practice { max-height: 34rem; padding: 1.5rem; }
  h1 { font-size: 1.7rem; }
}
