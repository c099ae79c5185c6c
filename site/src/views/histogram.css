/* The slider's thumbs point at values with their inner edges, so the bars are a thumb in from each side. */
.bars, .ticks { display: flex; margin-inline: 16px }

.bars { height: 68px; cursor: crosshair; touch-action: pan-y; user-select: none }
.slot { flex: 1; display: flex; align-items: end; padding: 4px 0.5px 0 }
.slot.chosen { background: color-mix(in oklab, var(--brush) 11%, transparent) }

.bar { flex: 1; border-radius: 2px 2px 0 0; background: var(--unbrushed); transition: height 0.2s }
.chosen .bar { background: var(--brush) }

.ticks { justify-content: space-between; font-size: 11px; color: var(--muted-foreground) }
.ticks span { display: flex; justify-content: center; width: 0; white-space: nowrap }
