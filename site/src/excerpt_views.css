.play { flex: none; width: 2.5rem; height: 2.5rem; border-radius: 50%; background: var(--primary); color: var(--primary-foreground) }
.play :global(svg) { fill: currentColor }
.player { grid-column: 1 / -1 }
.player audio { display: block; width: 100%; height: 2.25rem }

.excerpt {
  display: flex; flex-flow: row wrap; align-items: center; justify-content: start; gap: .5rem 1rem; padding: .75rem;
  border: 1px dashed var(--border); border-radius: var(--radius); text-align: start;
}
.sending:empty { display: none }
