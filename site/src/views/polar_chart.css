.band { display: grid; grid-template-columns: auto 1fr 60px; align-items: center; gap: 10px; font-size: 13px }
.band output { color: var(--primary-text); font-weight: 600; text-align: right; white-space: nowrap }

.polar { width: 100%; max-width: 480px; margin: auto }
.polar path { fill: none; stroke-linecap: round; stroke-linejoin: round }

text { fill: var(--muted-foreground); font-size: 12px; text-anchor: middle; dominant-baseline: central }
.knots { font-size: 11px; stroke: var(--wash); stroke-width: 5px; paint-order: stroke }
.corner { font-style: italic }

.face { fill: var(--wash) }
.ring { fill: none; stroke: var(--grid-line) }
.wind { stroke: var(--brush); stroke-width: 2 }
.polar .hull { fill: var(--ink) }

.polar .wedge { fill: var(--sail); opacity: 0.26 }
.lighter { stroke: var(--brush); opacity: 0.28 }
.whole { stroke: var(--ink); stroke-width: 1.2; stroke-dasharray: 3 4 }
.dot { fill: var(--sail); opacity: 0.45 }
.curve { stroke: var(--sail); stroke-width: 3 }

.targets { display: flex; flex-wrap: wrap; justify-content: space-between; gap: 8px; margin: 0 }
.targets dt { color: var(--muted-foreground); font-size: 12px; font-weight: 400 }
.targets dd { margin: 0; font-size: 12.5px; line-height: 22px; white-space: nowrap }
.targets b { font-size: 15px }
.targets small { display: block; font-size: 12px; line-height: 1.2 }
