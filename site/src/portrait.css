.portrait { position: relative; overflow: hidden }
img, svg { position: absolute; inset: 0; width: 100%; height: 100%; max-width: none }
img { border-radius: 0; object-fit: cover; object-position: 50% 35% }
svg { background: var(--backdrop) }

.backdrop-0 { --backdrop: #f6d7a7 }
.backdrop-1 { --backdrop: #bfdcc8 }
.backdrop-2 { --backdrop: #f3c4b4 }
.backdrop-3 { --backdrop: #bcd6e6 }
.backdrop-4 { --backdrop: #d9cbe6 }
.backdrop-5 { --backdrop: #d8dfae }

.coat-brown { --fur: #9a6742; --fur-dark: #6f452b; --fur-light: #f0dcc0 }
.coat-black { --fur: #45404a; --fur-dark: #2c2930; --fur-light: #ded9dc; --iris: #e3b95c }
.coat-ginger { --fur: #e4914a; --fur-dark: #c26c2b; --fur-light: #fdebd2 }
.coat-cream { --fur: #edcf9c; --fur-dark: #cfa668; --fur-light: #fff6e4 }
.coat-gray { --fur: #969ba5; --fur-dark: #6e747f; --fur-light: #eceef1 }
.coat-white { --fur: #fbf7f0; --fur-dark: #cbbfb0; --fur-light: #ffffff }

.halo { fill: #ffffff55 }
.fur { fill: var(--fur) }
.shade { fill: var(--fur-dark) }
.pale { fill: var(--fur-light) }
.pink { fill: #e8928f }
.collar { fill: #2f7f79 }
.ink, .eye { fill: #27201f }
.eye { stroke: var(--iris, none); stroke-width: 2 }
.line, .whiskers, .stripes { fill: none; stroke-linecap: round; stroke-linejoin: round }
.line { stroke: #27201f; stroke-width: 2.2 }
.whiskers { stroke: var(--iris, #27201f); stroke-width: 1.2; opacity: 0.5 }
.stripes { stroke: var(--fur-dark); stroke-width: 5 }
