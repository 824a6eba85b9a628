/* On a phone the chart scrolls sideways. Reversing the row makes it start at the latest week. */
.flow-chart { display: flex; flex-direction: row-reverse; overflow-x: auto }
.flow-chart svg { flex: none; width: 100%; min-width: 50rem; height: auto }
.flow-chart .single { width: 8.5rem; min-width: 0; margin-inline: auto }

text { text-anchor: middle; font-size: 13px; font-weight: 600 }
.week { fill: var(--foreground) }
.advice { fill: var(--tone-text) }

.block rect { fill: var(--tone); stroke: var(--background); stroke-width: 1 }
.block text { dominant-baseline: central; fill: #14111c }
.block.tone-dislike text { fill: white }
.block.tone-unknown text { fill: var(--foreground) }

.ribbon { fill: var(--tone); opacity: .16 }
.ribbon.changed { opacity: .42 }
.ribbon.tiring { opacity: .8 }
.ribbon:hover { opacity: 1 }
