.verdicts { display: grid; grid-template-columns: repeat(4, minmax(0, 1fr)); align-items: start; gap: .9rem }
.verdict { display: grid; align-content: start; gap: .5rem; padding: .6rem; border-radius: calc(var(--radius) * 1.4); background: var(--tone-wash) }
.verdict h2 { display: flex; align-items: center; gap: .45rem; margin: 0; padding: .35rem .4rem; color: var(--tone-text); font-size: 1.15rem }
.verdict .count { margin-inline-start: auto; font-family: var(--font-sans); font-size: 1rem }
.verdict > p { padding: 0 .4rem .4rem; font-size: .875rem }

.entry { position: relative; display: grid; gap: .4rem; padding: .75rem; border-radius: var(--radius); background: var(--card) }
.entry > * { margin: 0 }
.entry:hover { box-shadow: 0 0 0 2px var(--tone) }
.entry a { text-decoration: none }
.entry a::after { content: ""; position: absolute; inset: 0 }
.entry p { color: var(--muted-foreground); font-size: .85rem }
.verdict .row { position: relative; justify-self: start; --gap: .3rem }
.verdict .row:empty { display: none }

/* The table would otherwise squeeze a name until it broke ordinary words. */
.roomy { display: inline-block; min-width: 10.25rem }

@media (max-width: 62rem) { .verdicts { grid-template-columns: repeat(2, minmax(0, 1fr)) } }
@media (max-width: 34rem) { .verdicts { grid-template-columns: minmax(0, 1fr) } }
