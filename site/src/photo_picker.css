.picker { display: grid; grid-template-columns: minmax(0, 1fr); gap: 0.6rem; margin: 0 }
.picture { aspect-ratio: 1; border-radius: var(--radius) }
.buttons { display: flex; justify-content: center; gap: 0.25rem }

@media (width < 40rem) {
  .picture { aspect-ratio: 3 / 2 }
}
