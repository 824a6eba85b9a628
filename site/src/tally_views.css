.bar { position: relative; display: flex; width: 100%; min-width: 7rem; height: .8rem }
.bar > span { flex-basis: 0; background: var(--tone) }
.bar > span + span { box-shadow: inset 1px 0 var(--background) }
.bar > :first-child { border-start-start-radius: 3px; border-end-start-radius: 3px }
.bar > :last-child { border-start-end-radius: 3px; border-end-end-radius: 3px }
.ticked::after { content: ""; position: absolute; inset: -3px auto -3px 50%; border-left: 1.5px solid var(--foreground) }

.legend { display: flex; flex-wrap: wrap; gap: .25rem 1.1rem; margin: 0; padding: 0; list-style: none; font-size: .875rem }
.legend li { margin: 0 }
.legend li::before {
  content: ""; display: inline-block; width: .7em; height: .7em; margin-inline-end: .45em;
  border-radius: 2px; background: var(--tone);
}
