.ripple {
  position: sticky;
  top: 4.5rem;
  max-height: calc(100dvh - 6rem);
  padding: 1.25rem;
  overflow: auto;
}

.ripple:not(.paper) { border: 1px dashed var(--input); border-radius: 0.5rem }
button { float: inline-end }
h2 { margin: 0 0 0.3rem }
p { width: 100%; margin: 0; color: var(--muted-foreground) }
b { color: var(--foreground) }
a { font-weight: 600 }
ul { margin: 0.75rem 0 0; padding: 0 }

li {
  display: flex;
  flex-wrap: wrap;
  justify-content: space-between;
  gap: 0.1rem 0.5rem;
  margin: 0;
  padding-block: 0.6rem;
  border-top: 1px solid var(--rule);
}

/* With no room beside the table, it stays in sight along the bottom of the window. */
@media (width < 72rem) {

  .ripple.paper {
    top: auto;
    bottom: 4.5rem;
    z-index: 2;
    max-height: 33dvh;
    border-color: var(--primary-text);
  }

}
