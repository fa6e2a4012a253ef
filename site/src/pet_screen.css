header { margin-bottom: -1.5rem }
h1 { font-size: clamp(2rem, 5vw, 3rem) }
.back { display: flex; align-items: center; gap: 0.4rem; width: fit-content; text-decoration: none }
article, .next-steps { display: grid; grid-template-columns: minmax(0, 5fr) minmax(0, 6fr); gap: 1.25rem 2.5rem; align-items: start }
.picture { aspect-ratio: 4 / 3; border-radius: 1.25rem }
.adopt { border: 0; background: color-mix(in oklab, var(--primary) 10%, var(--background)) }
.adopt p { white-space: pre-line }
.ask p { margin: 0 }

@media (width < 48rem) {
  article, .next-steps { grid-template-columns: minmax(0, 1fr) }
}
