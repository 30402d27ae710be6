@import "stet/look";

@palette { color: #b5402a; gray: warm }

:root {
  --font-reading: Charter, "Iowan Old Style", "Noto Serif", Georgia, "Liberation Serif", serif;
  --font-heading: var(--font-reading);
  --font-size: 1rem;
  --radius: 0.7rem;
}

/* Each standing has one color, wherever it's shown. */
:root {
  --weave: url(./weave.svg);
  --paper: light-dark(#faf5ec, #0d0b0a);
  --new-ink: light-dark(#274f8c, #a3c6f7);
  --new-wash: light-dark(#dbe8fa, #24395a);
  --marked-wash: light-dark(#ffe38a, #5c4710);
  --marked-edge: light-dark(#e9b21f, #a9821c);
  --marked-ink: light-dark(#9a3a17, #f5c26b);
  --phrase-wash: light-dark(#c3efe6, #124a43);
  --phrase-edge: light-dark(#12907d, #45c4b0);
  --phrase-ink: light-dark(#0a6a5c, #7fdccd);
  --known-ink: light-dark(#1f6b3a, #86d6a0);
  --known-wash: light-dark(#dcf1e0, #1a3824);
}

h2, h3 { font-family: var(--font-heading); }

body, .shell { background: var(--paper); }

/* A woven band runs along the top bar. */
.shell > header::after {
  content: "";
  position: absolute;
  inset: 100% 0 auto;
  height: 6px;
  background: var(--weave) 0 0 / auto 100%;
}

/* On a tablet, or a phone on its side, the top bar has room for the menu's words and little else. */
@media (48rem < width <= 64rem) {
  .shell > header nav svg { display: none; }
  .shell > header .brand { gap: 0; font-size: 0; }
}

/* With nothing due, the menu's number doesn't call for attention. */
.due-count:not(.primary) { background: var(--muted); color: var(--muted-foreground); }

.sheet {
  border: 1px solid var(--border);
  border-radius: var(--radius);
  background: var(--card);
  box-shadow: 0 1px 3px rgb(60 30 0 / 0.06);
}

.word.new {
  color: var(--new-ink);
  text-decoration: underline 0.16em var(--new-wash);
  text-decoration-skip-ink: none;
  text-underline-offset: 0.24em;
}

.word.in-phrase { background: var(--phrase-wash); color: var(--foreground); }
.word.marked { background: var(--marked-wash); }

.word-card { --gap: 0.75rem; }
.word-card .row { --gap: 0.5rem; }

/* A part of a card, below its meaning and its buttons. */
.card-part { display: grid; gap: 0.4rem; padding-top: 0.8rem; border-top: 1px solid var(--border); }
.card-part h3 { color: var(--muted-foreground); font: 600 0.8rem var(--font-sans); letter-spacing: 0.02em; }

/* On a phone, the toast with Undo would cover the answers to the next question. */
@media (width <= 48rem) {
  .toasts.raised { --toasts-inset: auto 1rem calc(13.5rem + env(safe-area-inset-bottom)) auto; }
}
