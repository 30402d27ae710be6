figure { display: block; margin: 0 0 0.2rem; overflow-wrap: anywhere; }

blockquote {
  margin: 0;
  padding: 0;
  border: 0;
  color: var(--foreground);
  font: 1.05rem / 1.35 var(--font-reading);
}

figcaption { margin: 0; font-size: 0.8rem; }
figcaption a { color: var(--muted-foreground); }
