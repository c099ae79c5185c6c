.brushes > header { gap: 0 8px; align-items: center }
.brushes > header button { margin-left: auto }
.brushes > header p { flex-basis: 100% }

.brush { display: grid; gap: 2px; align-content: start }

h3 { display: flex; align-items: center; gap: 6px; margin: 0 0 4px; font-size: 13.5px }
h3 output { margin-left: auto; color: var(--primary-text); font-weight: 500; font-variant-numeric: tabular-nums }

.segmented { display: flex; margin-top: 4px }
.segmented button { flex: 1 }

/* The bars begin after the longest name, which wraps if it would take over half of the row. */
.brush:has(.watch) { grid-template-columns: fit-content(50%) 1fr minmax(74px, auto); column-gap: 6px }
.brush:has(.watch) > * { grid-column: 1 / -1 }
.watch { display: grid; grid-template-columns: subgrid; align-items: center; min-height: 24px }
.watch label { min-width: 72px; overflow-wrap: anywhere }
.watch .number { color: var(--muted-foreground); font-size: 12px; text-align: right; white-space: nowrap }
.bar { height: 10px; border-radius: 2px; background: var(--unbrushed); transition: width 0.2s }
.watch:has(:checked) .bar { background: var(--brush) }

@media (width >= 1240px) {
  .brushes { justify-content: space-between }
}

@media (720px <= width < 1240px) {
  .brushes { display: grid; grid-template-columns: repeat(3, minmax(0, 1fr)); gap: 8px 24px }
  .brushes > header { grid-column: 1 / -1 }
  .brushes > header p { flex-basis: auto }
  .brushes > header button { order: 1 }
}
