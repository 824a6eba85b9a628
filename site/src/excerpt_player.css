.play { flex: none; width: 2.5rem; height: 2.5rem; border-radius: 50%; background: var(--primary); color: var(--primary-foreground) }
.play :global(svg) { fill: currentColor }
.player { grid-column: 1 / -1 }
.player audio { display: block; width: 100%; height: 2.25rem }
