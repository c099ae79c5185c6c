@import "stet/look";

@palette { color: #17608f; gray: cool }

:root {
  --font-size: 14px;
  --radius: 8px;
  --ink: light-dark(#0d2339, #eaf2fa);
  --card: light-dark(#fff, #111f2f);
  --brush: light-dark(#2b6f9e, #6fb3e0);
  --unbrushed: light-dark(#ccd6df, #2c3e52);
  --pick: light-dark(#d4142f, #ffe14d);
  --discard: light-dark(#7d8791, #7b8794);
  --felt: light-dark(#c25e00, #f0a35a);
  --wash: light-dark(#f3f7fa, #0c1826);
  --grid-line: light-dark(#0d233918, #eaf2fa16);
}

:root, body { background: light-dark(#eef2f5, #09131f) }

/* Jibs are cool colors and kites are warm ones. */
.sail-j1 { --sail: #45bde6 }
.sail-j2 { --sail: #3377e6 }
.sail-j3 { --sail: #8b5fe0 }
.sail-c0 { --sail: #1fb27e }
.sail-a3 { --sail: light-dark(#edb800, #cfa312) }
.sail-a2 { --sail: #f5762a }
.sail-a5 { --sail: #e03a72 }

/* Her own sails take these in alphabetical order. */
.sail-sky { --sail: #45bde6 }
.sail-orange { --sail: #f5762a }
.sail-green { --sail: #1fb27e }
.sail-violet { --sail: #8b5fe0 }
.sail-yellow { --sail: light-dark(#edb800, #cfa312) }
.sail-pink { --sail: #e03a72 }
.sail-blue { --sail: #3377e6 }
.sail-brown { --sail: #96643c }
.sail-lime { --sail: light-dark(#93c91e, #7fae1a) }
.sail-orchid { --sail: #e05ce0 }

/* What's kept is solid blue, and what's discarded is gray, with a pattern for each reason. */
.fate-charted { --fate: var(--brush) }
.fate-brushed-out { --fate: color-mix(in oklab, var(--brush) 50%, var(--card)) }
.fate-off-map { --fate: color-mix(in oklab, var(--brush) 22%, var(--card)) }
.fate-sail_change { --fate: repeating-linear-gradient(135deg, var(--discard) 0 2px, var(--wash) 2px 5px) }
.fate-turn { --fate: var(--discard) }
.fate-unsettled { --fate: radial-gradient(var(--discard) 1.3px, var(--wash) 1.6px) 0 0 / 4px 4px }
.fate-near_gap { --fate: repeating-linear-gradient(90deg, var(--discard) 0 1px, var(--wash) 1px 4px) }
.fate-no_readings { --fate: color-mix(in oklab, var(--discard) 24%, var(--card)) }

.sail-tag {
  display: inline-block;
  min-width: 26px;
  padding: 1px 4px;
  border-radius: 4px;
  background: color-mix(in oklab, var(--sail) 64%, var(--card));
  color: var(--foreground);
  font-size: 11.5px;
  font-weight: 650;
  text-align: center;
}

/* Files can be dropped anywhere. */
.drop-zone.page { display: block; min-height: 100dvh; padding: 0; border: 0; border-radius: 0; background: none }
.drop-zone.page.dropping::after { content: ""; position: fixed; inset: 0; z-index: 9; border: 4px dashed var(--brush); background: color-mix(in oklab, var(--brush) 12%, transparent); pointer-events: none }

.masthead {
  display: flex;
  flex-wrap: wrap;
  align-items: center;
  gap: 10px 14px;
  padding: 12px max(20px, 50vw - 780px);
  background: linear-gradient(100deg, #0b2138, #124a6e);
  color: #fff;
}
.masthead > svg { width: 36px; height: 36px; color: #ffd25e; stroke-width: 1.5 }
.masthead hgroup { flex: 1 1 240px; margin: 0 }
.masthead h1 { margin: 0; font: 600 24px/1.15 Georgia, "Liberation Serif", serif }
.masthead p { margin: 2px 0 0; color: #b9d3e6; font-size: 13px }
.masthead select { background-color: #0b2138 }

label.inline { display: flex; align-items: center; gap: 8px; font-size: 13px; white-space: nowrap }
label.inline select { width: auto }

.dashboard {
  display: grid;
  grid-template-columns: 268px minmax(0, 1.55fr) minmax(0, 1fr);
  grid-template-areas:
    "files files files"
    "brushes map polar"
    "evidence evidence evidence"
    "ledger log log"
    "method method method";
  gap: 14px;
  max-width: 1600px;
  margin: 0 auto;
  padding: 14px 20px 32px;
}
.own-files { grid-area: files }
.brushes { grid-area: brushes }
.map-card { grid-area: map }
.polar-card { grid-area: polar }
.evidence { grid-area: evidence }
.ledger { grid-area: ledger }
.log-card { grid-area: log }

.method {
  grid-area: method;
  display: grid;
  grid-template-columns: repeat(auto-fit, minmax(220px, 1fr));
  align-content: start;
  gap: 10px 28px;
  padding: 6px 16px;
  color: var(--muted-foreground);
  font-size: 12.5px;
}
.method p { margin: 0 }
.method b { color: var(--foreground) }

.panel {
  display: flex;
  flex-direction: column;
  gap: 12px;
  min-width: 0;
  padding: 16px;
  border: 1px solid var(--border);
  border-radius: 12px;
  background: var(--card);
}
.panel > header { display: flex; flex-wrap: wrap; align-items: start; gap: 8px 16px }
.panel > header hgroup { flex: 1 1 200px; margin: 0 }
.panel h2 { margin: 0; font: 600 19px/1.25 Georgia, "Liberation Serif", serif }
.panel > header p { margin: 2px 0 0; color: var(--muted-foreground); font-size: 13px }

/* A tooltip covers other cells, which have to stay within the pointer's reach. */
.map-tip { max-width: min(26rem, 90vw); font-size: 12px; pointer-events: none }

.key { margin: -4px 0 0; min-height: 2lh; color: var(--muted-foreground); font-size: 12px }

@media (width < 1240px) {
  .dashboard {
    grid-template-columns: minmax(0, 1fr) 350px;
    grid-template-areas:
      "files files"
      "brushes brushes"
      "map polar"
      "evidence evidence"
      "log log"
      "method ledger";
  }
}

/* In one column the map comes first, since it's the answer. */
@media (width < 940px) {
  .dashboard {
    grid-template-columns: minmax(0, 1fr);
    grid-template-areas: "files" "map" "brushes" "polar" "evidence" "log" "ledger" "method";
  }
}

@media (width < 640px) {
  .dashboard { padding: 10px 8px 24px }
  .panel { padding: 12px }
}
