.day { flex: none; width: 5.75rem }
.faces { --face-size: 1.6rem; display: flex; flex-flow: row wrap; gap: 0.4rem 0.7rem; font-size: 0.85rem }
