.proposal { display: grid; grid-template-columns: minmax(0, 2fr) minmax(0, 3fr) auto; align-items: center; gap: .6rem 1.5rem }
.why p { margin: 0 }
.why .chips { align-items: center; margin-bottom: .3rem }
.why :global(svg) { width: 1rem; height: 1rem }
.reason { color: var(--muted-foreground); font-size: .875rem }
.placed h2 small { font-family: var(--font-sans); font-size: 1rem }

@media (max-width: 55rem) { .proposal { grid-template-columns: minmax(0, 1fr) } }
