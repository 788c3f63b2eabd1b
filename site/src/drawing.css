.thumbnail { width: 100%; height: 100%; filter: drop-shadow(0 2px 4px rgb(0 0 0 / 0.3)) }
.chart { display: block; width: 100%; max-height: var(--chart-height, 76vh) }
.chart * { vector-effect: non-scaling-stroke }

text { fill: var(--muted-foreground); text-anchor: end; dominant-baseline: central; font-size: 16px }
.grid { fill: none; stroke: rgb(0 0 0 / 0.16) }
.untied { fill: var(--card); fill-opacity: 0.62 }
.division { stroke: var(--foreground); stroke-dasharray: 4 4 }
.row-part { stroke: var(--foreground); stroke-width: 2.5; fill-opacity: 0 }
.row-part.untied { fill-opacity: var(--current-row-fade, 0.4) }
.locked { fill: black; fill-opacity: 0.45; stroke: var(--foreground); stroke-width: 2.5 }
.bracket { fill: none; stroke: var(--primary-text); stroke-width: 3 }
