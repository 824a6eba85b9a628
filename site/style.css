@import "stet/look";

/* The build works out the page's colors from this one. Each screen's own styles are beside it in src/. */
@palette { color: #5233b8; gray: warm }

:root {
  --font-heading: "Iowan Old Style", Charter, Georgia, "Liberation Serif", serif;
  --radius: .7rem;
}

h1 { font-size: 2.1rem }
h2 { font-size: 1.35rem }
.brand { font-family: var(--font-heading); font-size: 1.2rem }

/* A row of fields that ends in its button. */
.inline-form { display: flex; flex-flow: row wrap; align-items: start; gap: .75rem }
.inline-form > div { flex: 1 1 12rem }
.inline-form > button { margin-top: 1.65rem }

.sign-in { width: 100%; max-width: 24rem; margin-inline: auto }
.signed-out { visibility: hidden }
.sign-in-again { width: 26rem; border: 0; background: none; box-shadow: none }
.sign-in-again[open] { display: grid; gap: 1rem }
.sign-in-again > .row { order: -1 }
.sign-in-again::backdrop { background: var(--background) }
fieldset[name=code] { display: contents }
