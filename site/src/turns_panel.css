dl { display: grid; grid-template-columns: auto 1fr; gap: 0.4rem 1rem }
dt, dd { margin: 0; font-size: inherit }
dt { color: var(--muted-foreground); font-weight: 400 }
dd { text-align: end }
