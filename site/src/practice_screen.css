.practice { display: flex; flex-direction: column; gap: 0.75rem; width: 100%; max-width: 38rem; margin-inline: auto; padding: 1.5rem; }
h1 { margin: 0; font-size: 1.7rem; }

.overview { display: grid; gap: 0.5rem; padding: 1.25rem; }
.overview h2 { font-size: 1.4rem; }
.overview p { margin: 0; color: var(--muted-foreground); }
.left-out .button { justify-self: start; min-height: 2.75rem; }

@media (width <= 48rem) {
  .practice { padding: 1rem 0.75rem 0; }
  h1 { font-size: 1.35rem; }
}
