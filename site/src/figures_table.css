.unsure { color: var(--muted-foreground); font-style: italic }
