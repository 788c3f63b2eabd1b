.thumbnail { width: 100%; height: 100%; filter: drop-shadow(0 2px 4px rgb(0 0 0 / 0.3)) }
.chart { display: block; margin-inline: auto; width: 100%; max-height: var(--chart-height, 76vh) }

text { fill: var(--muted-foreground); text-anchor: end; dominant-baseline: central; font-size: 16px }

/* These lengths are in knots. */
.grid { fill: none; stroke: rgb(0 0 0 / 0.16); stroke-width: 0.06 }
.untied { fill: var(--card); fill-opacity: 0.62 }
.division { stroke: var(--foreground); stroke-width: 0.08; stroke-dasharray: 0.3 }
.row-part { stroke: var(--foreground); stroke-width: 0.14; fill-opacity: 0 }
.row-part.untied { fill-opacity: var(--current-row-fade, 0.4) }
.locked { fill: black; fill-opacity: 0.45; stroke: var(--foreground); stroke-width: 0.14 }
.bracket { fill: none; stroke: var(--primary-text); stroke-width: 0.14 }
