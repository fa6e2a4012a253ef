.profile { --gap: 0.75rem; overflow-wrap: anywhere }
.headline { font: italic 1.35rem/1.3 var(--font-heading) }
.story { max-width: 65ch; font-size: 1.05rem; line-height: 1.6; white-space: pre-line }
.good-with { --gap: 0.4rem; padding: 0; list-style: none }
