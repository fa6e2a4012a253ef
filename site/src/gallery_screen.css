section { --gap: 1.25rem }
.filters { --gap: 0.6rem }
.filters select, .filters input { width: 11.5rem }

@media (width < 48rem) {
  .filters .segmented { width: 100%; overflow-x: auto }
  .filters select, .filters input { flex: 1; width: 0 }
}
