@import "stet/look";

@palette { color: #a63a26; gray: warm }

:root {
  --font-size: 15px;
  --font-heading: "Iowan Old Style", "Palatino Linotype", Palatino, Georgia, "Liberation Serif", serif;
  --font-till: ui-monospace, "SF Mono", Menlo, Consolas, "Liberation Mono", monospace;
  --cloth: light-dark(#f7f1e6, #191512);
  --paper: light-dark(#fffdf8, #241f1b);
  --background: var(--paper);
  --rule: light-dark(#e4d9c6, #3d352e);
  --lift: 0 1px 2px #3b24141a, 0 8px 18px -12px #3b241459;
}

@media screen {
  body, .shell { background: var(--cloth) }
  .shell > header { background: var(--paper) }
}

main.flow { max-width: 78rem }
main.flow section { border-color: var(--rule) }
h1 { font-size: clamp(1.7rem, 4vw, 2.4rem); line-height: 1.1; overflow-wrap: anywhere }
h2, h3 { font-family: var(--font-heading) }
h2 { font-size: 1.4rem }
.brand { color: var(--primary-text); font: 700 1.25rem var(--font-heading); white-space: nowrap }

.paper {
  padding: clamp(0.9rem, 3vw, 1.75rem);
  border: 1px solid var(--rule);
  border-radius: 0.5rem;
  background: var(--paper);
  box-shadow: var(--lift);
}

dialog form p { margin: 0 }
dialog footer .aside { margin-inline-end: auto }

/* A long form's buttons stay in view, and the rest of it scrolls. */
.scrolling { display: flex; flex-direction: column; gap: 1.25rem }
.scrolling h2 { margin: 0 0 -0.5rem }

@media screen {
  dialog.long[open], dialog.long form { display: flex; flex-direction: column; gap: 0; min-height: 0; padding: 0 }
  dialog.long { width: 30rem }
  dialog.long footer { margin: 0; padding: 0.9rem 1.5rem; border-top: 1px solid var(--rule) }
  .scrolling { padding: 1.5rem 1.5rem 1rem; overflow-y: auto; scroll-padding-bottom: 5rem }

  /* Save can be pressed from anywhere in the form, so its objection has to be in view too. */
  .scrolling .alert { position: sticky; bottom: 0 }
}

/* A notice can name every recipe in the kitchen. */
.toast { align-items: safe center; max-height: 50dvh; overflow-y: auto }

.total {
  max-width: none;
  display: flex;
  justify-content: space-between;
  margin: 0;
  padding: 0.7rem 0 0;
  border-top: 1.5px solid var(--foreground);
  font-size: 1.02rem;
}

.total b { font-family: var(--font-till) }

@media print {
  :root { --paper: #fff; --lift: none }
  .screen-only { display: none !important }
}
