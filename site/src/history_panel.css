.timeline { margin: 0 0 0 0.3rem; padding: 0; border-inline-start: 2px solid var(--border); list-style: none; overflow-wrap: anywhere }
li { position: relative; margin: 0; padding-inline-start: 1.1rem }
.what, .note p { margin: 0 }
li + li { margin-top: 0.9rem }
li::before { content: ""; position: absolute; inset: 0.4rem auto auto -6px; width: 10px; height: 10px; border-radius: 50%; background: var(--border) }
li:first-child::before { background: var(--primary) }

.note { display: flex; align-items: center; gap: 0.6rem; margin-top: 0.4rem; padding: 0.35rem 0.35rem 0.35rem 0.75rem; border-radius: 0.5rem; background: var(--muted) }
.note p { flex: 1; white-space: pre-line }
