label { display: flex; align-items: center; gap: 0.75rem }
input { width: 5rem }
