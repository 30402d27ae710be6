.passage {
  font-family: var(--font-reading);
  font-size: clamp(1.2rem, 1.05rem + 0.6vw, 1.4rem);
  line-height: 2.2;
  word-spacing: 0.08em;
  overflow-wrap: anywhere;
}

p + p { margin-top: 0.7em; }

/* A word and its punctuation, with its notes below them. */
.token {
  display: inline-grid;
  justify-items: center;
  max-width: 100%;
  line-height: 1.3;
}

.word {
  position: relative;
  display: inline-block;
  min-height: 0;
  margin-inline: -0.1em;
  padding: 0 0.1em;
  border-radius: 0.25em;
  font: inherit;
  white-space: normal;
  cursor: pointer;
  transition: color 0.7s, text-decoration-color 0.7s, background-color 0.15s;
  scroll-margin-block: 5rem var(--panel-room, 2rem);
}

/* A finger needs more to aim at than one line of letters. */
.word::after { content: ""; position: absolute; inset: -0.4em -0.05em; }

.word[aria-pressed="true"] { outline: 2px solid var(--foreground); outline-offset: -1px; }

@media (hover: hover) {
  .word:is(.new, .known):hover { background: var(--muted); }
}

.word.known.has-meaning {
  text-decoration: underline 2px var(--marked-edge);
  text-underline-offset: 0.2em;
}

/* The first note fits between two lines, so writing one doesn't move the text down. */
.note {
  max-width: 10em;
  margin-inline: -1em;
  overflow: hidden;
  color: var(--marked-ink);
  font: italic 500 0.62em / 1.3 var(--font-sans);
  text-overflow: ellipsis;
  white-space: nowrap;
  word-spacing: 0;
}

.note:last-child { margin-bottom: -1.3em; }

.note.for-phrase { color: var(--phrase-ink); }

/* A note may hang under its neighbors, unless one of the next two has a note too. */
.noted:has(+ * + .noted, + * + * + * + .noted) .note { margin-inline-end: 0; }
:is(.noted + * + .noted, .noted + * + * + * + .noted) .note { margin-inline-start: 0; }

.passage .tied {
  text-decoration: underline 2px var(--phrase-edge);
  text-decoration-skip-ink: none;
  text-underline-offset: 0.32em;
}

.token:has(:disabled) { opacity: 0.3; }
.word:disabled { opacity: 1; cursor: default; }
