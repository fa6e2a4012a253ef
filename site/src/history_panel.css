.timeline { margin: 0 0 0 0.3rem; padding: 0; border-inline-start: 2px solid var(--border); list-style: none; overflow-wrap: anywhere }
li { position: relative; margin: 0; padding-inline-start: 1.1rem }
li + li { margin-top: 0.9rem }
li::before { content: ""; position: absolute; inset: 0.4rem auto auto -6px; width: 10px; height: 10px; border-radius: 50%; background: var(--border) }
li:first-child::before { background: var(--primary) }
