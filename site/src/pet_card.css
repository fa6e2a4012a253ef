.cards { display: grid; grid-template-columns: repeat(auto-fill, minmax(min(14.5rem, 100%), 1fr)); gap: 1.25rem; padding: 0; list-style: none }
.large { grid-template-columns: repeat(auto-fit, minmax(min(15rem, 100%), 1fr)) }
.large .pet-card { max-width: 34rem }
.large h3 { font-size: 1.6rem }

.pet-card { position: relative; overflow: hidden; margin: 0; border: 1px solid var(--border); border-radius: 1rem; background: var(--card); transition: box-shadow 150ms }
.pet-card:hover, .pet-card:focus-within { box-shadow: 0 0.5rem 1.5rem #0002 }
.pictures { display: grid; grid-auto-flow: column; grid-auto-columns: 1fr; aspect-ratio: 4 / 3 }
.pair { position: absolute; inset: 0.6rem auto auto 0.6rem; display: flex; align-items: center; gap: 0.3rem; padding: 0.15rem 0.6rem; border-radius: 1rem; background: var(--card); color: var(--primary-text); font-size: 0.8rem; font-weight: 600 }
.words { display: grid; gap: 0.15rem; padding: 0.9rem 1rem 1.1rem; overflow-wrap: anywhere }
h3 { font: 700 1.3rem/1.25 var(--font-heading) }
h3, p { margin: 0 }
h4 { margin: 0.5rem 0 0; font-size: 1rem; font-weight: 700 }
.facts { font-size: 0.85rem }
.headline { line-height: 1.35 }

/* The name's link covers the whole card. */
h3 a { color: inherit; text-decoration: none }
h3 a::after { content: ""; position: absolute; inset: 0 }
