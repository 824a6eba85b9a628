.place { border-radius: .3rem; background: var(--studio); color: white; white-space: nowrap }
.place-unplaced { background: none; box-shadow: inset 0 0 0 1px var(--border); color: var(--muted-foreground) }
