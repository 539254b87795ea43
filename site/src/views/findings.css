.findings {
  display: grid;
  grid-template-columns: minmax(0, 1fr) 22rem;
  gap: 1.25rem;
  align-items: start;
}

.beside { position: sticky; top: 0.75rem }

.details {
  display: grid;
  grid-template-columns: minmax(0, 2fr) minmax(0, 3fr);
  gap: 1.25rem;
  margin-top: 1.25rem;
}

/* The table of chances needs about 42rem. */
@media (max-width: 78rem) {
  .details { grid-template-columns: minmax(0, 1fr) }
}

@media (max-width: 62rem) {
  .beside { position: static }
  .findings { grid-template-columns: minmax(0, 1fr) }
}
