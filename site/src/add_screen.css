textarea {
  min-height: 14rem;
  max-height: 45dvh;
  font-family: var(--font-reading);
  font-size: 1.1rem;
  line-height: 1.5;
}
