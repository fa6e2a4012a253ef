.pet-chip { display: inline-flex; align-items: center; gap: 0.45em; max-width: 100%; color: inherit; font-weight: 600; text-decoration: none; vertical-align: middle }
.pet-chip:hover span { text-decoration: underline }
span { overflow: hidden; text-overflow: ellipsis; white-space: nowrap }
.face { flex: none; width: var(--face-size, 2.25rem); aspect-ratio: 1; border-radius: 50% }
