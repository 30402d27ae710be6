h2 { font-size: 1.5rem; line-height: 1.5; overflow-wrap: anywhere; }
mark { padding: 0 0.2em; border-radius: 0.25em; background: var(--phrase-wash); color: inherit; }
.segmented { flex-wrap: wrap; justify-self: start; }
