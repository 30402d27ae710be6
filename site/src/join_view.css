form { scroll-margin: 1rem; }
