# Which Sail Was Faster

A dashboard for an ocean racing navigator. It derives the true wind from a yacht's made-up instrument log, cuts out the turns, sail changes and unsettled moments, and maps which sail was fastest at each wind speed and angle. It runs in the browser with no server. It's written in Stet, whose pages are experimental.

    stet run --watch    # serves it at http://127.0.0.1:8080
    stet test           # runs the tests, some of which need Chromium
    stet prove          # proves the claims
    stet release        # writes the site to site/dist

## Using it
- **Brush** wave height or hours by dragging across the bars, or untick a watch. The map and the circular speed chart redraw. Try Night: the reaching kite gives up ground, and each cell that changes hands keeps its old color in one corner.
- **Click a boundary** or a cell to see how each sail did there, and every stretch behind the verdict. By keyboard, the arrows move among the cells, and Tab goes on to that cell's boundaries.
- **Click a stretch** to find it in the log, among the pieces that were cut. Click the log to see a moment's wind triangle.
- **Enough time** is how long a sail needs in a cell before it counts. **Log** switches among two simulated passages and a four-hour example in round numbers.

## The rules, and what's proved
**No steady stretch includes a turn or a sail change.** It's proved that all of a stretch's readings have the sail that it's credited to, are on one tack, and have headings within 8° of each other. A turn is a tack, a gybe or a swing of over 8° in 30 seconds. No stretch has a reading from 1 minute before one to 2 minutes after, or from 3 minutes before a sail change to 4 after. It's also proved that nothing is cut without cause: a discarded reading is within those margins, or no steady three minutes begin at it.

**A sail wins a cell only when a rival also has enough time there, and untested cells stay blank.** It's proved that a cell has a winner exactly when two or more sails have enough time in it and one of those is faster than the rest, to a hundredth of a knot. So a lone sail or a dead heat has none. Of the stretches that the map is given, a cell is judged from just those whose mean wind is in it, and a boundary is found wherever two neighbors have different winners, and nowhere else.

**Kept and discarded seconds add up to the log.** It's proved that the pieces cover the log with no gap or overlap, and that the ledger's six lines add up to its length under any brush.

The proofs are about calls that return, so they don't rule out a panic, as from a sum that overflows.

## What's only tested
- The trigonometry of the true wind, a stretch's means, the leveling of its speed and each sail's weighted mean.
- Which stretches a wave or watch brush lets through, that the page gives the map just those, and which of the ledger's lines a discarded second goes on.
- That these definitions find real maneuvers. In six simulated weeks no stretch has a moment when the crew were turning or changing sail. On the three-week log, at least 85% of the winners are within 0.1 knot of the simulation's truly fastest sail.
- All that's drawn, including that a cell with no winner has no color. Page tests read the figures and drawings back, mostly against the example's answers, which were worked out by hand.

## Choices that the brief left open
- The log has a reading every 10 seconds. Leeway, heel and current are left out.
- A stretch lasts at least 3 minutes, and its wind holds to 2 knots and 8°, and its speed to 1.5 knots. It ends on the hour and at a change of watch, so that a brush takes all of it or none. Scraps that this leaves too short count as unsettled.
- Night is 20:00 to 06:00 by the ship's clock.
- A knot more wind is worth more than most sail changes, so each stretch's speed is *leveled* to the middle of its cell, by the slope of the designer's predicted speeds. The simulated boat is built on the same predictions, so this works better here than it would at sea.
- Nothing corrects for waves, darkness or crew, and no lead is tested for significance. That's what the brushes are for.

## The code
In site/src, rules/ has the analysis and its claims, with no vars or views. logs/ makes up the logs, state.stet has what's been chosen, and views/ draws it.

The page uses Stet's look, data table, range slider, tooltips and icons. It leaves out extra/zoomable, since dragging the log already reads it and the charts fit whole, and extra/panes, since the panels rearrange by the window's width. The ledger is a description list and not a data table, because it's a sum whose lines mustn't be sorted.
