main {
  display: grid;
  grid-template-columns: minmax(0, 44rem) 22rem;
  justify-content: center;
  align-items: start;
  gap: 2rem;
  padding: 1.75rem 1.5rem 3rem;
}

.shelves { display: grid; gap: 2rem; outline: none; }
h2 { font-size: 1.6rem; }
ul, ol { display: grid; gap: 0.75rem; margin: 0.75rem 0 0; padding: 0; list-style: none; }
.empty { margin-top: 0.75rem; }

@media (width < 60rem) {
  main { grid-template-columns: minmax(0, 44rem); padding: 1.25rem 0.75rem 2rem; }
}
