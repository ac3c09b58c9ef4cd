.pin { flex: none; width: 0.4em; height: 1em; fill: none; stroke: currentColor; stroke-width: 1.3 }
.bowler .body { fill: currentColor }
.stripes { stroke: var(--surface, var(--background)) }
.letter { stroke-width: 1.8 }
.absentee .body { stroke-dasharray: 1.6 1.9 }
