.facts { display: grid; grid-template-columns: repeat(auto-fill, minmax(12rem, 1fr)); gap: 0.25rem 1rem; padding: 0; list-style: none }
.facts li { margin: 0; overflow-wrap: anywhere }
.words { white-space: pre-line }

/* The height is fixed so that Release doesn't move as the photo loads. */
img { width: 100%; height: min(24rem, 70vw); border-radius: 0; background: var(--muted); object-fit: contain }
