.quotes {
  display: grid;
  grid-template-columns: 23rem minmax(0, 1fr);
  gap: 1.25rem;
  align-items: start;
}

.stack { gap: 1.25rem }

@media (max-width: 62rem) {
  .quotes { grid-template-columns: minmax(0, 1fr) }
}
