li { flex-wrap: wrap; align-items: center }
.when { flex: 1 1 20rem }
.faces { --face-size: 1.9rem; display: flex; flex: 1 1 20rem; flex-flow: row wrap; gap: 0.4rem 1rem }
