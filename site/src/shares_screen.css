.explainer { max-width: 75ch }

.balance { display: inline-flex; align-items: center; gap: 0.6rem; vertical-align: middle }
.words { font-size: 0.85rem; white-space: nowrap }
.track { position: relative; width: 3rem; height: 0.6rem; border-radius: 0.3rem; background: var(--muted) }
.track::after { content: ""; position: absolute; inset: -0.15rem auto -0.15rem 50%; border-left: 1px solid var(--muted-foreground) }
.behind, .ahead { position: absolute; inset-block: 0 }
.behind { right: 50%; border-radius: 0.3rem 0 0 0.3rem; background: light-dark(#d9901a, #e8ad4c) }
.ahead { left: 50%; border-radius: 0 0.3rem 0.3rem 0; background: light-dark(#3f8f88, #66b8b0) }

.marks { display: inline-flex; gap: 2px; vertical-align: middle }
.mark { display: inline-block; width: 0.45rem; height: 1rem; border-radius: 0.2rem }
.mark.featured { background: var(--primary) }
.mark.waited { background: color-mix(in oklab, var(--primary) 30%, var(--background)) }
.mark.not_counted { box-shadow: inset 0 0 0 1px var(--border) }

.legend { --gap: 0.9rem; font-size: 0.85rem }
.legend > span { display: inline-flex; align-items: center; gap: 0.35rem }
