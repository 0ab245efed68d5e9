.desk {
  display: grid;
  grid-template-columns: minmax(0, 1fr) 20rem;
  align-items: start;
  gap: 2.5rem;
}

aside {
  --plate-size: 14.5rem;
  display: grid;
  justify-items: center;
  gap: 1.5rem;
  filter: drop-shadow(0 1px 1.5px #3b241433);
}

.recipe-card {
  display: grid;
  grid-template-columns: minmax(0, 1fr);
  gap: 0.9rem;
}

header {
  display: flex;
  flex-wrap: wrap;
  align-items: start;
  justify-content: space-between;
  gap: 0.5rem 1rem;
  padding-bottom: 0.9rem;
  border-bottom: 3px double var(--primary-text);
}

.ripple-above :global(.ripple) { max-height: 33dvh }
.ripple-above :global(li a) { margin-inline-end: auto }

.actions { --gap: 0 }

.side { display: grid; grid-template-columns: minmax(0, 1fr); gap: 0.75rem; margin: 0; padding: 0 }

/* This puts the total under the lines' costs. */
.side .total { padding-inline: 1.6rem 3.75rem }

@media screen and (width < 60rem) {
  .desk { grid-template-columns: minmax(0, 1fr) }
}

@media print {
  .desk { grid-template-columns: minmax(0, 1fr) 14rem; gap: 1.25rem; print-color-adjust: exact }
  .recipe-card.paper { padding: 0; border: 0 }
  .side .total { padding-inline-end: 1.35rem }
  aside { --plate-size: 10rem; filter: none }
}
