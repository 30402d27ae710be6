.forms { display: flex; flex-wrap: wrap; align-items: baseline; gap: 0.25rem 1rem; }
.forms span { font: 1.1rem var(--font-reading); }
.forms button { font-size: 0.875rem; }

fieldset { display: flex; flex-flow: row wrap; gap: 0.5rem 1.25rem; margin-bottom: 0.4rem; }
legend { font-weight: normal; }
label { font: 1.1rem var(--font-reading); }
