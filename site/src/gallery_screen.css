hgroup { margin-bottom: -1rem }
h1 { font-size: clamp(2rem, 5vw, 3rem); line-height: 1.1 }
hgroup p { margin-top: 0.5rem; font-size: 1.1rem }
h2 { display: flex; align-items: center; gap: 0.5rem; font-size: 1.6rem }
section { --gap: 1.25rem }
.spotlight { padding: clamp(1rem, 3vw, 1.75rem); border-radius: 1.5rem; background: light-dark(#fdeed7, #38291a) }
.spotlight h2 { color: var(--primary-text) }
.filters { --gap: 0.6rem }
.filters select, .filters input { width: 11.5rem }

@media (width < 48rem) {
  .filters .segmented { width: 100%; overflow-x: auto }
  .filters select, .filters input { flex: 1; width: 0 }
}
