.page { display: grid; grid-template: auto 1fr auto / minmax(0, 1fr); min-height: 100dvh; max-width: 74rem; margin-inline: auto; padding-inline: clamp(1rem, 4vw, 2.5rem) }
header { display: flex; align-items: center; justify-content: space-between; gap: 1rem; padding-block: 1.1rem }
.name { display: flex; align-items: center; gap: 0.5rem; color: var(--primary-text); font: 700 1.25rem/1.2 var(--font-heading); text-decoration: none; overflow-wrap: anywhere }
main { display: grid; grid-template-columns: minmax(0, 1fr); gap: 3rem; align-content: start; padding-block: 1.25rem 3rem }
footer { padding-block: 1.5rem; border-top: 1px solid var(--border); text-align: center }
