svg { width: 100%; height: auto }
figcaption { justify-content: center; --gap: 1rem }
text { font-size: 11px; text-anchor: middle; fill: var(--foreground) }
.scale { font-size: 10px; text-anchor: end; fill: var(--muted-foreground) }
.amount { font-size: 13px; font-weight: 700 }
rect { fill: var(--chart-1); opacity: 0.18 }
circle { fill: currentColor; stroke: var(--card) }
.median { stroke: var(--chart-1); stroke-width: 3 }
.phantom { stroke: currentColor; stroke-dasharray: 4 4 }
.phantom, .rung { color: light-dark(#7a5cc4, #b39cf0) }
.middle { color: var(--chart-1) }
.other { color: var(--muted-foreground) }
.own { color: var(--average) }
