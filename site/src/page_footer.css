footer {
  display: flex;
  flex-wrap: wrap;
  align-items: center;
  justify-content: space-between;
  gap: 0.75rem 1.5rem;
  margin-top: 1.5rem;
  padding-top: 1.25rem;
  border-top: 1px dashed var(--border);
}

p { margin: 0; flex: 1 1 15rem; color: var(--muted-foreground); }
strong { display: block; color: var(--known-ink); font: 700 1.2rem var(--font-heading); }
.primary { min-height: 2.75rem; }

@media (width < 36rem) {
  .primary { width: 100%; }
}
