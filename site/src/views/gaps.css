.gaps { padding: 0.8rem 1rem; border-radius: 0.4rem; background: var(--warning-soft) }
strong { color: var(--warning) }

p {
  display: flex;
  flex-wrap: wrap;
  justify-content: space-between;
  gap: 0.2rem 1rem;
  max-width: none;
  margin: 0.3rem 0 0;
}

@media print {
  button, a { display: none }
}
