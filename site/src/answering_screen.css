h1 { margin-top: .3rem }

.questions { display: grid; gap: .6rem; padding: 0; list-style: none; --record-size: 3rem }
.questions > li {
  display: grid; grid-template-columns: minmax(0, 1fr) auto 2rem; align-items: center; gap: .75rem;
  padding: .85rem 1rem; border: 1px solid var(--border); border-radius: calc(var(--radius) * 1.3);
  background: var(--card); font-size: 1.05rem;
}
.questions.locked > li { grid-template-columns: minmax(0, 1fr) auto }

.asked { display: flex; align-items: center; justify-content: space-between; gap: .75rem }
.choices { display: flex; align-items: center; gap: .4rem }
.if-known {
  margin-inline: .5rem .2rem; padding-inline-start: .9rem; border-inline-start: 1px solid var(--border);
  color: var(--muted-foreground); font-size: .8rem; line-height: 2.2rem;
}
.choice { min-height: 2.6rem; font-size: .95rem; border-radius: 2rem; box-shadow: none }
.choice :global(svg) { color: var(--tone-text) }
.choice:hover { border-color: var(--tone); background: var(--tone-wash) }
.choice[aria-pressed=true] { border-color: var(--tone-text); background: var(--tone-text); color: var(--background) }
.choice.tone-tired[aria-pressed=true] { border-color: var(--tone); background: var(--tone); color: #2b1a00 }
.choice[aria-pressed=true] :global(svg) { color: inherit }

.progress {
  position: sticky; bottom: 1rem; display: flex; flex-wrap: wrap; align-items: center; gap: .25rem 1rem;
  padding: .8rem 1.25rem; border-radius: 1.5rem; background: var(--studio); color: white;
  box-shadow: 0 6px 24px #0003;
}
.progress progress { flex: 1; width: auto }
.progress.finished { background: #11624f }

@media (max-width: 62rem) {
  .questions > li { grid-template-columns: minmax(0, 1fr) 2rem }
  .clear { grid-area: 1 / 2 }
  .choices { grid-area: 2 / 1 / 3 / 3; display: grid; grid-template-columns: repeat(3, 1fr) }
  .choice { height: auto; padding: .5rem .2rem; gap: .25rem; border-radius: 1rem; font-size: .875rem }
  .choice:not(:first-child) { flex-direction: column }
  .choice:first-child, .if-known { grid-column: 1 / -1 }
  .if-known { margin: .2rem 0 0; padding: 0; border: 0; line-height: 1.2; text-align: center }
  .progress { bottom: 4.5rem }
}

@media (max-width: 34rem) {
  .questions.locked > li { grid-template-columns: minmax(0, 1fr); justify-items: start; gap: .4rem }
  .questions.locked > li > :global(:last-child) { margin-inline-start: 3.75rem }
}
