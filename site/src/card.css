.card-header { display: flex; align-items: center; gap: 0.6rem; }
/* The status goes under a long word, and doesn't take its room. */
.card-header .row { min-width: 0; gap: 0.2rem 0.6rem; }
.card-header h2 { min-width: 0; margin: 0; font-size: 1.6rem; overflow-wrap: anywhere; }
.card-header button { flex: none; margin-inline-start: auto; }

input { font-size: 1.05rem; font-style: italic; }

.badge { flex: none; }
.standing-new { background: var(--new-wash); color: var(--new-ink); }
.standing-marked { background: var(--marked-wash); color: var(--foreground); }
.standing-known { background: var(--known-wash); color: var(--known-ink); }
