main {
  display: grid;
  grid-template-columns: minmax(0, 44rem) 22rem;
  justify-content: center;
  align-items: start;
  grid-template-rows: auto 1fr;
  gap: 1rem 2rem;
  padding: 1.75rem 1.5rem 3rem;
}

.totals { grid-area: 1 / 2; }
.advice { grid-area: 2 / 2; }
.shelves { display: grid; grid-area: 1 / 1 / 3; gap: 2rem; outline: none; }
h2 { font-size: 1.6rem; }
ul, ol { display: grid; gap: 0.75rem; margin: 0.75rem 0 0; padding: 0; list-style: none; }
.empty { margin-top: 0.75rem; }

@media (width < 60rem) {
  main { grid-template-columns: minmax(0, 44rem); padding: 1.25rem 0.75rem 2rem; }
  .totals, .advice, .shelves { grid-area: auto; }
}
