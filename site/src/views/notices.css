.alert {
  display: flex;
  flex-wrap: wrap;
  align-items: baseline;
  gap: 0.25rem 1rem;
  margin-bottom: 0.75rem;
}

.unstored {
  position: sticky;
  bottom: 0.5rem;
  z-index: 3;
  margin: 1rem 0 0;
  border: 1px solid var(--lost);
}
