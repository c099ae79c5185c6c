.reading { display: grid; align-content: space-between; gap: 4px; padding: 10px 12px; border-radius: 8px; background: var(--wash) }

h3 { display: grid; margin: 0; font-size: 13.5px }
h3 small { color: var(--muted-foreground); font-size: 12px; font-weight: 400 }
h3 .filled-in { color: var(--pick); font-weight: 600 }

svg { width: 100%; height: 160px }
.hull { fill: var(--unbrushed) }
.arrow { fill: none; stroke: var(--line); stroke-width: 2.2; stroke-linecap: round; stroke-linejoin: round }

.felt { --line: var(--felt) }
.headway { --line: var(--brush) }
.derived { --line: var(--ink) }

dl { display: grid; gap: 2px; margin: 0; font-size: 12.5px }
dl div { display: flex; align-items: center; gap: 6px; white-space: nowrap }
dl div::before { content: ""; flex: none; width: 12px; border-top: 2.5px solid var(--line) }
dt { color: inherit; font: inherit }
dd { margin: 0 0 0 auto; font-variant-numeric: tabular-nums }
dl .derived { font-weight: 650 }
