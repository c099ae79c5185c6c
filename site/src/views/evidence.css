.evidence { scroll-margin: 12px }
.evidence-body { display: grid; grid-template-columns: minmax(0, 1fr) var(--table-width, 750px); gap: 12px 24px; align-items: start }

/* Her dates and names are longer than ours. */
.evidence-body.own { --table-width: min(882px, 66%) }

.sides { display: grid; gap: 10px }
.sides .key { margin: 0 }

.cell-side {
  display: grid;
  grid-template-columns: auto minmax(0, 1fr) auto auto;
  gap: 0 14px;
  padding: 10px 12px;
  border-radius: 8px;
  background: var(--wash);
}

h3 { grid-column: 1 / -1; display: flex; flex-wrap: wrap; justify-content: space-between; gap: 0 12px; margin: 0 0 4px; font-size: 13.5px }
.verdict { color: var(--primary-text); font-weight: 500 }

.standing { grid-column: 1 / -1; display: grid; grid-template-columns: subgrid; align-items: center; min-height: 28px }
.standing b { width: 58px; font-size: 13px; text-align: right; white-space: nowrap }
.standing small { width: 124px; color: var(--muted-foreground); font-size: 11.5px; white-space: nowrap }
.short b { color: var(--muted-foreground); font-weight: 400 }
.short .mean { display: none }

.strip { position: relative; height: 1px; background: var(--unbrushed) }
.dot, .mean { position: absolute; top: 0; translate: -50% -50%; transition: left 0.2s }
.dot { aspect-ratio: 1; border: 1px solid var(--sail); border-radius: 50%; background: color-mix(in oklab, var(--sail) 40%, transparent) }
.short .dot { background: none }
.mean { width: 2px; height: 22px; background: var(--ink); pointer-events: none }

.scale { grid-column: 2; display: flex; justify-content: space-between; color: var(--muted-foreground); font-size: 11px }
.scale span { display: flex; justify-content: center; width: 0 }

@media (width < 1240px) {
  .evidence-body { grid-template-columns: minmax(0, 1fr) }
}

@media (width < 640px) {
  .cell-side { column-gap: 10px }
  .standing small { width: 62px; white-space: normal; line-height: 1.1 }
}
