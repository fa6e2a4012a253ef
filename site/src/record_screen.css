.about { display: grid; grid-template-columns: 12rem minmax(0, 1fr); gap: 1.5rem; align-items: start }
.columns { --column-width: 17rem }
.picture { margin: 0; aspect-ratio: 1; border-radius: var(--radius) }

@media (width < 40rem) {
  .about { grid-template-columns: minmax(0, 1fr) }
  .picture { aspect-ratio: 3 / 2 }
}
