.columns { --column-width: 17rem }
.about { display: grid; grid-template-columns: 12rem minmax(0, 1fr); gap: 1.5rem; align-items: start }

@media (width < 40rem) {
  .about { grid-template-columns: minmax(0, 1fr) }
}
