.day-list { --gap: 1.25rem; border: 0; background: light-dark(#fdeed7, #38291a) }
.day-list.confirmed { background: light-dark(#e4f1e4, #1d2e22) }

.places { display: grid; grid-template-columns: repeat(auto-fit, minmax(min(13rem, 100%), 1fr)); gap: 1rem; padding: 0; list-style: none }
.places li { overflow: hidden; max-width: 26rem; margin: 0; padding-bottom: 0.75rem; border-radius: var(--radius); background: var(--card) }
.pictures { display: grid; grid-auto-flow: column; grid-auto-columns: 1fr; aspect-ratio: 16 / 9 }
.member { display: grid; grid-template-columns: minmax(0, 1fr) auto; align-items: center; column-gap: 0.5rem; padding: 0.65rem 0.9rem 0 }
.member a { color: inherit; font: 700 1.15rem var(--font-heading); text-decoration: none; overflow-wrap: anywhere }
.member a:hover { text-decoration: underline }
.member small { grid-column: 1 / -1 }

.columns { --column-width: 22rem; align-items: start }
