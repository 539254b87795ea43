.findings {
  display: grid;
  grid-template-columns: minmax(0, 1fr) 22rem;
  gap: 1.25rem;
  align-items: start;
}

@media (max-width: 62rem) {
  .findings { grid-template-columns: minmax(0, 1fr) }
}
