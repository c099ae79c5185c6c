.trace, .times { margin: 0 14px 0 34px }
.trace { position: relative; padding-top: 22px; cursor: crosshair; touch-action: pan-y; user-select: none }

/* A piece is a solid ribbon along the top, and a faint band down through the lanes. */
.piece { position: absolute; top: 0; bottom: 0 }
.piece::before { content: ""; position: absolute; inset: 22px 0 0; background: var(--fate); opacity: 0.24 }
.piece span { display: flex; flex-wrap: wrap; justify-content: center; row-gap: 19px; height: 19px; margin-right: 1px; overflow: clip; border-radius: 3px; background: var(--fate); font-size: 11px; font-weight: 650; line-height: 19px }
.fate-steady { --fate: color-mix(in oklab, var(--sail) 64%, var(--card)) }
.fate-steady::before { opacity: 0 }
.fate-steady.current::before { opacity: 0.36 }

/* Part of a name could pass for another sail's, so one that doesn't fit wraps, whole, out of sight.
   The empty item gives it something to wrap after. An ellipsis is itself cut from a short ribbon. */
.piece span::before { content: ""; height: 100% }
.piece b { font-weight: inherit; white-space: nowrap }

/* A title has a row of its own above its lines, and hides the bands and the cursor that cross it. */
.lane { position: relative; display: grid; grid-template: auto 48px / minmax(0, 1fr); gap: 5px; padding-bottom: 4px; border-bottom: 1px solid var(--border) }
.title { z-index: 1; padding: 3px 0 1px; background: var(--card); font-size: 11px; font-weight: 600; line-height: 14px }
.title i { color: var(--felt); font-style: normal }
.limits { position: absolute; inset: auto calc(100% + 5px) -2px auto; height: 60px; display: grid; align-content: space-between; color: var(--muted-foreground); font-size: 10px; text-align: right }

svg { display: block; width: 100%; height: 100%; overflow: visible }
polyline { fill: none; stroke-linecap: round; stroke-linejoin: round; vector-effect: non-scaling-stroke }
.solid { stroke: var(--ink); stroke-width: 1.2 }
.felt { stroke: var(--felt); stroke-width: 1.1 }

.dropouts { position: absolute; bottom: -3px; height: 6px }
.dropouts path { stroke: var(--pick); stroke-width: 1.5; vector-effect: non-scaling-stroke }
.dropouts-key { margin: 2px 14px 0 34px; color: var(--muted-foreground); font-size: 11px }

.cursor { position: absolute; top: 20px; bottom: 0; width: 1.5px; background: var(--pick) }

.times { position: relative; height: 1lh; margin-top: 3px; color: var(--muted-foreground); font-size: 11px }
.times span { position: absolute; display: flex; justify-content: center; width: 0 }
