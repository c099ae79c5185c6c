.map-frame {
  display: grid;
  grid-template: minmax(0, 1fr) auto auto / auto auto minmax(0, 1fr);
  gap: 4px 6px;
  flex: 1;
  padding: 6px 8px 0 0;
}

.map {
  grid-area: 1 / 3;
  display: grid;
  grid-template: repeat(12, minmax(31px, 1fr)) / repeat(14, minmax(0, 1fr));
  border: 1px solid var(--border);
}

/* Each label has no size of its own, so that it's centered on its grid line. */
.axis { display: flex; justify-content: space-between; font-size: 11px; color: var(--muted-foreground) }
.axis span { display: flex; align-items: center; justify-content: center }
.axis.up { grid-area: 1 / 2; flex-direction: column; align-items: end }
.axis.up span { height: 0 }
.axis.across { grid-area: 2 / 3 }
.axis.across span { width: 0 }

.axis-title { font-size: 12px; color: var(--muted-foreground); text-align: center }
.axis-title.up { grid-area: 1 / 1; writing-mode: vertical-rl; rotate: 180deg; line-height: 1 }
.axis-title.across { grid-area: 3 / 3; display: flex; justify-content: space-between }

.square { all: unset; position: relative; display: grid; outline: 0.5px solid var(--grid-line); outline-offset: -0.25px }

.win {
  display: grid;
  place-content: center;
  text-align: center;
  line-height: 1.1;
  background: color-mix(in oklab, var(--sail) var(--depth), var(--card));
  transition: background 0.25s;
}
.win b { font-size: 12px; font-weight: 650 }
.win small { font-size: 9.5px; color: inherit; opacity: 0.8; font-variant-numeric: tabular-nums }
.narrow { --depth: 26% }
.clear { --depth: 45% }
.wide { --depth: 64% }

.usual {
  position: absolute;
  inset: 0 0 auto auto;
  width: 15px;
  height: 15px;
  background: linear-gradient(225deg, var(--sail) 44%, var(--card) 44% 53%, transparent 53%);
}

.boundary { all: unset; position: relative; z-index: 2; display: grid; place-items: center }
.boundary::before { content: ""; position: absolute; border-radius: 3px; background: var(--ink) }
.boundary.upright { width: 14px; margin-left: -7px }
.boundary.upright::before { inset: -1.5px 5.5px }
.boundary.level { height: 12px; margin-bottom: -6px; align-self: end }
.boundary.level::before { inset: 4.5px -1.5px }

.legend { display: flex; flex-wrap: wrap; gap: 6px 14px; margin: 0; padding: 0; list-style: none; font-size: 12.5px }
.legend li { margin: 0; white-space: nowrap }
@media (width < 640px) {
  .win b { font-size: 10px }
  .win small { display: none }
  .axis.across span:nth-child(even) { visibility: hidden }
  .axis-title.up { font-size: 11px }
  .map { grid-template-rows: repeat(12, 27px) }
}
