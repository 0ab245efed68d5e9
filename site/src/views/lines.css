.legend { display: flex; align-items: center; justify-content: space-between; gap: 1rem }
.legend p { margin: 0; color: var(--muted-foreground); font-size: 0.85rem }

.entry {
  display: flex;
  flex: 1;
  align-items: baseline;
  gap: 0.7rem;
  min-width: 0;
  padding-block: 0.2rem;
  white-space: normal;
}

.entry.top { padding-block: 0.6rem; font-size: 1.02rem }
.entry.top :is(.what, .cost) { font-weight: 600 }
.entry:not(.top) .cost:not(.warning), .entry-step { color: var(--muted-foreground) }
.entry-step, .entry-gap { font-size: 0.85rem; font-style: italic }
.entry-gap { color: var(--warning) }

.quantity { flex: none; min-width: 5.5rem }
.what { flex: 1; min-width: 0; overflow-wrap: anywhere }
.cost { font-family: var(--font-till) }
.swatch { flex: none; width: 0.65rem; height: 0.65rem; border-radius: 50% }

.house {
  margin-inline-start: 0.3rem;
  color: var(--primary-text);
  font: italic 400 0.9rem var(--font-heading);
  white-space: nowrap;
}

.lines { overflow: visible; max-height: none }

.lines :global(.tree-row) {
  position: relative;
  height: auto;
  padding-inline-end: 2.4rem;
  border-radius: 0;
}

.lines :global(.tree-row[aria-level="1"]) { border-top: 1px solid var(--rule) }

/* The tree would show a line's button only under the pointer, where a finger never finds it. */
.lines :global(.tree-buttons) {
  position: absolute;
  inset-inline-end: 0;
  display: flex;
  visibility: visible;
  opacity: 1;
}

.lines button { width: 2rem; height: 2rem }

@media print {
  .lines :global(.tree-row) { padding-inline-end: 0; background: none; break-inside: avoid }
}

@media screen and (width < 36rem) {
  .entry { gap: 0.4rem }
  .quantity { min-width: 0 }
  .top .quantity { min-width: 3.4rem }
  .entry-step, .entry-gap { display: block }
  .house, .entry:not(.top) .swatch { display: none }
  .lines :global(.tree-row:not([aria-level="1"])) { padding-inline-end: 0.4rem }
}
