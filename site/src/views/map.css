.map-frame {
  display: grid;
  grid-template: minmax(0, 1fr) auto auto / auto auto minmax(0, 1fr);
  gap: 4px 6px;
  flex: 1;
  padding: 6px 8px 0 0;
}

.map {
  grid-area: 1 / 3;
  display: grid;
  grid-template: repeat(12, minmax(31px, 1fr)) / repeat(14, minmax(0, 1fr));
  border: 1px solid var(--border);
}

/* Each label has no size of its own, so that it's centered on its grid line. */
.axis { display: flex; justify-content: space-between; font-size: 11px; color: var(--muted-foreground) }
.axis span { display: flex; align-items: center; justify-content: center }
.axis.up { grid-area: 1 / 2; flex-direction: column; align-items: end }
.axis.up span { height: 0 }
.axis.across { grid-area: 2 / 3 }
.axis.across span { width: 0 }

.axis-title { font-size: 12px; color: var(--muted-foreground); text-align: center }
.axis-title.up { grid-area: 1 / 1; writing-mode: vertical-rl; rotate: 180deg; line-height: 1 }
.axis-title.across { grid-area: 3 / 3; display: flex; justify-content: space-between }

.square, .boundary { all: unset; position: relative; display: grid; cursor: pointer }
.square::after { content: ""; position: absolute; inset: 0; box-shadow: inset 0 0 0 0.5px var(--grid-line) }
.square:hover::after { background: color-mix(in oklab, var(--ink) 9%, transparent) }
.square.examined::after { inset: 2.5px; border-radius: 3px; box-shadow: 0 0 0 1px var(--card), inset 0 0 0 1.5px var(--pick) }
.square:focus-visible, .boundary:focus-visible { z-index: 3; outline: 2px solid var(--ring) }

.win {
  container-type: inline-size;
  display: grid;
  place-content: center;
  text-align: center;
  line-height: 1.1;
  background: color-mix(in oklab, var(--sail) var(--depth), var(--card));
  transition: background 0.25s;
}
.win b { --size: 12px; font-size: var(--size); font-weight: 650; overflow-wrap: anywhere }
.win b.long-name { --size: 9.5px; letter-spacing: -0.2px }

/* A name shrinks to stay on one line, unless its cell is so narrow that it couldn't be read. */
@container (width >= 40px) {
  .win b { font-size: min(var(--size), (100cqw - 2px) / var(--ems)); white-space: nowrap }
}

.win small { font-size: 9.5px; color: inherit; opacity: 0.8; font-variant-numeric: tabular-nums }
.narrow { --depth: 26% }
.clear { --depth: 45% }
.wide { --depth: 64% }

.usual {
  position: absolute;
  inset: 0 0 auto auto;
  width: 15px;
  height: 15px;
  background: linear-gradient(225deg, var(--sail) 44%, var(--card) 44% 53%, transparent 53%);
}

.boundary { z-index: 2 }
.boundary::before { content: ""; position: absolute; border-radius: 3px; background: var(--ink) }
.boundary.upright { width: 14px; margin-left: -7px }
.boundary.upright::before { inset: -1.5px 5.5px }
.boundary.level { height: 12px; margin-bottom: -6px; align-self: end }
.boundary.level::before { inset: 4.5px -1.5px }
.boundary:is(:hover, [aria-current]) { z-index: 3 }
.boundary:is(:hover, [aria-current])::before { background: var(--pick); box-shadow: 0 0 0 2px var(--pick), 0 0 0 3.5px var(--card) }

.key b { color: var(--foreground) }

.legend { display: flex; flex-wrap: wrap; gap: 6px 14px; margin: 0; padding: 0; list-style: none; font-size: 12.5px }
.legend li { margin: 0; white-space: nowrap }
@media (width < 640px) {
  .win b { --size: 10px }
  .win b:is(.medium-name, .long-name) { --size: 7.5px; letter-spacing: -0.2px }
  .win small { display: none }
  .axis.across span:nth-child(even) { visibility: hidden }
  .axis-title.up { font-size: 11px }
  .map { grid-template-rows: repeat(12, 27px) }
}
