.shelves {
  display: grid;
  grid-template-columns: minmax(0, 1fr) 19rem;
  align-items: start;
  gap: 1.75rem;
}

.shelves :global(td .input) { display: inline-flex; width: 6.5rem }
.shelves :global(td input) { text-align: end }

@media (width < 72rem) {
  .shelves { display: flex; flex-direction: column; align-items: stretch }
}
