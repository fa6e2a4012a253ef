.chosen { display: flex; align-items: center; gap: 1rem }
.chosen p { margin: 0 }
.picture { flex: none; width: 7rem; aspect-ratio: 1; border-radius: var(--radius) }
