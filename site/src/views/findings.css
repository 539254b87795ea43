.findings {
  display: grid;
  grid-template-columns: minmax(0, 1fr) 22rem;
  gap: 1.25rem;
  align-items: start;
}

.details { display: grid; grid-template-columns: minmax(0, 2fr) minmax(0, 3fr); gap: 1.25rem; margin-top: 1.25rem }

@media (max-width: 62rem) {
  .findings, .details { grid-template-columns: minmax(0, 1fr) }
}
