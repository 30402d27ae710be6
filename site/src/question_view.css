.question { flex: 1; display: grid; min-height: 5rem; padding: 1.25rem; overflow-y: auto; }
.question p { min-width: 0; margin: auto 0; font: 1.45rem / 1.55 var(--font-reading); text-align: center; overflow-wrap: anywhere; }

mark { padding: 0 0.15em; border-radius: 0.25em; background: var(--marked-wash); color: var(--foreground); font-weight: 700; scroll-margin: 3rem; }
mark.phrase { background: var(--phrase-wash); }

.show, .meaning, .streak { flex: none; min-height: 3.5rem; }
.streak { display: grid; place-items: center; margin: 0; color: var(--known-ink); text-align: center; }

.meaning {
  max-height: 30%;
  margin: 0;
  padding: 0.75rem;
  overflow-y: auto;
  outline: none;
  color: var(--marked-ink);
  font-size: 1.35rem;
  font-style: italic;
  line-height: 2rem;
  text-align: center;
  overflow-wrap: anywhere;
}
