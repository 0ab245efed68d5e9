/* The mask tears the slip off along its bottom edge. */
.receipt {
  width: min(100%, 26rem);
  padding: 0.5rem 1.25rem 1rem;
  background: var(--paper);
  font: 0.92rem var(--font-till);
  overflow-wrap: anywhere;
  mask: conic-gradient(from -45deg at bottom, #0000, #000 1deg 89deg, #0000 90deg) 50% / 14px 100%;
}

.receipt > * { display: grid; gap: 0.55rem; padding-block: 0.85rem }
.receipt > * + * { border-top: 1px dashed var(--input) }

dl { display: grid; grid-template-columns: 1fr; gap: 0.4rem; margin: 0 }
p { margin: 0; text-align: center }
.figure, label { display: flex; align-items: center; justify-content: space-between; gap: 0.75rem }
dt, label { color: inherit; font: inherit }
dd { margin: 0; font-weight: 700 }
select, label :global(.input) { flex: none; width: 10.25rem; font-size: 0.85rem }
[type="range"] { width: 100% }

.verdict { justify-items: center; text-align: center }
output { color: var(--primary-text); font: 700 2.9rem / 1 var(--font-heading) }

@media print {

  .receipt {
    padding-inline: 0.75rem;
    border: 1px solid var(--input);
    font-size: 0.8rem;
    mask: none;
  }

  button, [type="range"], label:has(select) { display: none }
  label :global(.input) { width: 6rem; border: 0; box-shadow: none }
}
