.setup {
  display: grid;
  grid-template-columns: repeat(auto-fit, minmax(min(36rem, 100%), 1fr));
  gap: 1.25rem;
}

.setup :global(td input[inputmode]) {
  width: 6.5rem;
  text-align: right;
  font-variant-numeric: tabular-nums;
}

.setup :global(input[placeholder="Needed"]:placeholder-shown) { border-color: var(--lost) }
.setup :global(input:placeholder-shown) { border-style: dashed; font-style: italic }
