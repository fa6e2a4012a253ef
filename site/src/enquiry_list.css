.enquiries { display: grid; grid-template-columns: minmax(0, 1fr); gap: 1rem; margin: 0; padding: 0; list-style: none }
li { --gap: 0.5rem; margin: 0; padding-top: 1rem; border-top: 1px solid var(--border) }
li:first-child { padding-top: 0; border-top: 0 }
h3, p { margin: 0; overflow-wrap: anywhere }
.animals { --face-size: 1.9rem; column-gap: 1rem }
.message { padding: 0.5rem 0.75rem; border-radius: 0.5rem; background: var(--muted); white-space: pre-line }
.times { font-size: 0.85em }
