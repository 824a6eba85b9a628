@import "stet/look";

/* The build works out the page's colors from this one. Each screen's own styles are beside it in src/. */
@palette { color: #5233b8; gray: warm }

:root {
  --font-heading: "Iowan Old Style", Charter, Georgia, "Liberation Serif", serif;
  --radius: .7rem;
  --studio: light-dark(#251a4d, #352a63);
  --on-air: #ffb547;
}

/* A tone gives a color for shapes, a stronger one for text, and a wash for backgrounds. */
.tone-like { --tone: #1fa088; --tone-text: light-dark(#0b6e5c, #5fd6bd) }
.tone-tired { --tone: #f0a52b; --tone-text: light-dark(#8f5600, #f7c168) }
.tone-dislike { --tone: #c93a5c; --tone-text: light-dark(#b0254a, #ff94ac) }
.tone-unknown { --tone: light-dark(#c3c1cf, #5f5c70); --tone-text: light-dark(#5a576b, #b9b6c9) }
[class*="tone-"] { --tone-wash: color-mix(in oklab, var(--tone) 16%, transparent) }

.chip {
  display: inline-flex; align-items: center; gap: .35em; padding: .2em .7em; border-radius: 1em;
  background: var(--tone-wash); color: var(--tone-text); font-size: .875rem; font-weight: 600; white-space: nowrap;
}
.chip.outlined { background: none; box-shadow: inset 0 0 0 1px var(--tone) }
.chips { display: inline-flex; flex-wrap: wrap; gap: .3rem }
.chip svg { width: 1.1em; height: 1.1em }
/* A bar on the dark studio color. */
progress.lit { background: #ffffff2e }
progress.lit::-webkit-progress-value { background: var(--on-air) }
progress.lit::-moz-progress-bar { background: var(--on-air) }
progress.lit::-webkit-progress-bar { background: none }

/* A dialog may quote a song's name, which can be one long word. */
dialog { overflow-wrap: anywhere }
/* Text that's too long for a toast wraps and scrolls. Text that fits is left as it is. */
.toast > span { max-height: 47dvh; overflow-y: auto; overflow-wrap: anywhere }
.asked-as { display: block; color: var(--muted-foreground); font-weight: 400; white-space: normal; overflow-wrap: anywhere }
.eyebrow { color: var(--primary-text); font-size: .9rem; font-weight: 600 }

h1 { font-size: 2.1rem }
h2 { font-family: var(--font-heading); font-size: 1.45rem }
.brand { font-family: var(--font-heading); font-size: 1.2rem }
/* Just above a phone's width, a programmer's five tabs only fit in the top bar without their icons. */
@media (48rem < width < 55rem) { .shell > header nav svg { display: none } }

/* A row of fields that ends in its button. */
.inline-form { display: flex; flex-flow: row wrap; align-items: end; gap: .75rem }
.inline-form > div { flex: 1 1 14rem }
.inline-form > button { align-self: end }

.language { display: inline-flex; align-items: center; justify-self: center; gap: .4rem; color: var(--muted-foreground); font-size: .875rem }
.language svg { width: 1rem; height: 1rem }
.stats { margin-bottom: 2rem }
.settings { max-width: 32rem }
.sign-in { width: 100%; max-width: 24rem; margin-inline: auto }
.sign-in button { width: 100%; min-height: 2.5rem }
.signed-out { visibility: hidden }
.sign-in-again { width: 26rem; border: 0; background: none; box-shadow: none }
.sign-in-again[open] { display: grid; gap: 1rem }
.sign-in-again > .row { order: -1 }
.sign-in-again::backdrop { background: var(--background) }
fieldset[name=code] { display: contents }
