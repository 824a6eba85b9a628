.song { display: inline-flex; align-items: center; gap: .75rem; min-width: 0; text-align: start; vertical-align: middle }
.song > span { display: grid; min-width: 0; line-height: 1.3; overflow-wrap: anywhere; white-space: normal }
.song strong { color: var(--foreground); font-weight: 600 }
.song small { color: var(--muted-foreground); font-size: .875em; font-weight: 400 }

.song-link { text-decoration: none }
.song-link:hover strong { text-decoration: underline }

.record { flex: none; width: var(--record-size, 2.25rem); height: var(--record-size, 2.25rem) }
.vinyl { fill: light-dark(#201c2b, #3a3548) }
.groove { fill: none; stroke: #ffffff2b; stroke-width: .7 }
