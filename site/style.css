@import "stet/look";

/* The build works out the page's colors, for light and dark, from this terracotta. */
@palette { color: #b4491f; gray: warm }

:root {
  --radius: 0.625rem;
  --font-size: 0.9375rem;
  --font-heading: "Iowan Old Style", "Palatino Linotype", Palatino, Georgia, "Liberation Serif", serif;
}

h1 { font-size: 2rem }
h2 { font-family: var(--font-heading); font-size: 1.35rem }

/* People's words go in these, and may include a link or a name with nowhere to break. */
h1, h2, p { overflow-wrap: anywhere }

dialog form > p { margin: 0 }

.short-form { max-width: 30rem }

.sign-in { width: 100%; max-width: 24rem; margin-inline: auto }
.entrance { display: grid; justify-items: center; gap: 1.25rem; padding: 12vh 1rem 2rem }
.signed-out { visibility: hidden }
.sign-in-again { width: 26rem; border: 0; background: none; box-shadow: none }
.sign-in-again[open] { display: grid; gap: 1rem }
.sign-in-again > .row { order: -1 }
.sign-in-again::backdrop { background: var(--background) }
