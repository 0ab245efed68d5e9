label { display: flex; align-items: center; gap: 0.75rem }

/* The whole number has to show, on paper too. */
input { width: 5rem }

@supports (field-sizing: content) {
  input { width: auto; min-width: 5rem; field-sizing: content }
}
