form {
  display: grid;
  grid-template-columns: repeat(2, minmax(0, 1fr));
  gap: 0.75rem;
  max-width: none;
  margin: 0;
}

form > :not(label) { grid-column: 1 / -1 }
form :global(input) { width: 100%; min-width: 0 }
