# Which Sail Was Faster

A dashboard for an ocean racing navigator. It derives the true wind from a yacht's instrument logs, which are our made-up ones or her own, cuts out the turns, sail changes and unsettled moments, and maps which sail was fastest at each wind speed and angle. It runs in the browser with no server. It's written in Stet, whose pages are experimental.

    stet run --watch    # serves it at http://127.0.0.1:8080
    stet test           # runs the tests, some of which need Chromium
    stet prove          # proves the claims
    stet release        # writes the site to site/dist

## Using it
- **Brush** wave height or hours by dragging across the bars, or untick a watch. The map and the circular speed chart redraw. Try Night: the reaching kite gives up ground, and each cell that changes hands keeps its old color in one corner.
- **Click a boundary** or a cell to see how each sail did there, and every stretch behind the verdict. By keyboard, the arrows move among the cells, and Tab goes on to that cell's boundaries.
- **Click a stretch** to find it in the log, among the pieces that were cut. Click the log to see a moment's wind triangle, and whether it was cut, kept, brushed out or off the map. By keyboard, left and right step a minute, and down and up one reading.
- **Enough time** is how long a sail needs in a cell before it counts. **Log** switches among two simulated passages, a four-hour example in round numbers, and any logs of her own.
- **When another log comes to be shown,** by the menu or by opening or removing files, the evidence, the speed chart's wind and the place in the log start as if she had clicked nothing. While "Your logs" stays shown, opening or removing a file keeps the cell or boundary that she clicked. The brushes and Enough time carry over.

## Her own logs
She chooses or drops CSV files, each of which is a passage. They join any that are open, and are pooled as "Your logs" in the Log menu. Removing the last returns to the Atlantic log. Nothing leaves the browser, and a reload forgets them.

A file is UTF-8 text, with commas between its cells and decimal points. The header names these columns once each, in any order, and others are ignored. The page offers the worked example as such a file.

| Column | What it holds |
|-|-|
| time | The ship's clock, as 2027-03-01 09:50:00, on a multiple of ten seconds, and later than the row before |
| heading | 0 to 360 |
| boat_speed, aws | 0 to 100 knots |
| awa | -180 to 180, negative to port |
| waves | 0 to 30 meters |
| sail, watch | Her own names, of up to 6 and 20 characters. "MH0" and "mh0" are two names |

- **Limits.** Her files may together have 10 sails, 6 watches and 60 days of passages. Her names replace ours, in alphabetical order, and her times show their dates. Her speeds are leveled by our designer's predictions.
- **Length.** A passage lasts from its first row until ten seconds after its last, and the time between passages isn't counted. A line with nothing in any cell is skipped, above the header or below it.
- **Dropouts.** A row is whole if it has no empty value. A dropout is a run of one, two or three readings between two whole rows of one passage, each of them missing or with an empty value. It's filled in with all the values of the row before it. A filled-in reading isn't a gap: it has no margins, the traces don't break there, and it's kept or discarded like any other. The log marks it and says that it was filled in, and the list of passages gives the seconds filled in.
- **Gaps.** A run of four or more is a gap, all of it, and so is a run of any length at a passage's start or end. A gap is discarded as "No readings". A dropout also stays a gap if one of its rows records a turn or a sail change. That holds wherever it lies, even where its rows would be cut anyway.
- **A row with an empty value** still needs its time, and a value in it that's out of range refuses the file. Its sail and watch aren't listed, and don't count toward the limits.
- **Ends.** The readings in the 3 minutes before a gap or a passage's end, and in the 4 after a gap or its start, are discarded as "Near a gap or an end". That outranks a sail change, a turn and being unsettled, and applies to our three logs too.
- **A stopped boat.** A reading whose boat speed is under 1.00 knot, to the nearest hundredth, is in no stretch. It's discarded as unsettled, unless it's cut for another reason, and it has no margins. A filled-in reading goes by the speed that it was filled in with. A log can't tell a bad instrument from a slow boat, so a wrong speed of a knot or more isn't noticed.
- **Refusals.** A file is refused if it breaks these rules or limits, has no rows, or overlaps another passage. The message has its name, what's wrong, and the first bad line if there is one. Lines are counted from the top of the file, skipped ones included. None of the files that were chosen with it is opened.

These must always hold:
- The same files give the same map, stretches and ledger, however they were opened.
- No steady stretch includes a turn, a sail change, a gap or parts of two passages.
- No steady stretch has a reading within the margins of a turn or a sail change that her file records, whether or not those rows are whole.
- No steady stretch has a reading with a boat speed under 1 knot.
- Kept and discarded seconds add up to the passages' lengths, and no second is counted twice.
- A log with no dropout is left as it was recorded, so filling in changes nothing in its map, stretches or ledger.
- The page never passes off a filled-in reading as a recorded one.

## The rules, and what's proved
The proofs start from a log's readings, and end at the figures that the page is given to draw. So all of the rules share some jobs that are only tested: reading her files and pooling their readings, working out the true wind, leveling speeds, and drawing.

**No steady stretch includes a turn, a sail change, a gap or parts of two passages.** A turn is a tack, a gybe, or a swing of over 8° between any two readings that are at most 30 seconds apart. The proofs see the log once its dropouts are filled in, and not the file as it was recorded. A dropout that records a maneuver is a gap in that log, and a maneuver that a dropout hides is timed at the whole row after it. In the filled-in log, it's proved that:
- No stretch has a reading from 1 minute before a turn until 2 minutes after, or from 3 minutes before a sail change until 4 after.
- No stretch has a gap in it, or a reading in the 3 minutes before a gap or a passage's end, or in the 4 after a gap or its start. Each stretch lies within one passage.
- No stretch has a reading with a boat speed under 1.00 knot.
- All of a stretch's readings have the sail, tack, watch and hour that it's credited to, and headings within 8° of each other. Its wind, waves and logged speed are their means, filled-in readings included.
- Nothing is cut without cause. A stretch ends only where one more reading would break a margin or a limit, or be in another hour or watch. A discarded reading is in a gap, or is within those margins, or no steady three minutes begin at it.

**Just the dropouts are filled in, and none passes for a recorded reading.** Two steps are proved, each by itself:
- Filling in gives each reading of a dropout the values of the row before it, and marks it as filled in. It changes no other reading, so a log with no dropout is left as it was.
- A filled-in row that's found to record a turn or a sail change goes back to being a gap, so no stretch has a reading from 3 minutes before that row until 4 after it. No other dropout is changed.

It's only tested that every file goes through both steps, that those rows are found, that the rest of such a row's dropout goes with it, and that the marks reach the page, which shows and counts them.

**A sail wins a cell only when a rival also has enough time there, and untested cells stay blank.** It's proved that:
- A sail wins a cell exactly when it and a rival have enough time there, and it's faster than every rival that has. Its speed is the mean of its leveled speeds, weighted by time, to a hundredth of a knot. So a lone sail or a dead heat has no winner, and a lead of 0.01 knot has one.
- The winner is the one in the verdict that a cell is colored from, and the counts of cells won are of those verdicts.
- A boundary is found wherever two neighbors have different winners, and nowhere else.
- On the speed chart, a sail's line has a point in just the cells where it has enough time, at its speed there. The best speed's line has the fastest of those. No line skips over a cell.

**Kept and discarded seconds add up to the passages' lengths, and no second is counted twice.** It's proved that no two passages overlap, that the pieces cover each passage exactly once, that each steady piece is one stretch, and that under any brush each second is on the right one of the ledger's eight lines, which add up to the passages' lengths.

**The same files give the same map, stretches and ledger, however they were opened.** It's proved that:
- The same passages are always kept in the same order, in the one list that her logs are worked out from. That a file is read as the same passage whatever else is open is only tested.
- The open passages never overlap, and never last over 60 days in all. That a file within the limits is accepted is only tested.
- A refusal leaves the open files as they were. Otherwise every one of them is kept, and there's one more for each that was chosen. Removing a passage removes no other.

**The map, the stretches behind it and the ledger agree.** For any log, brush and choice of enough time, it's proved that:
- A cell is judged from just the stretches that pass the brush and whose mean wind is in it.
- The time in all of the cells is the ledger's "In the charts".
- The evidence for a cell or a boundary is those cells' stretches, once each, and judging it afresh gives the map's winners.
- Each bar of a brush has the time that the other two brushes let through.

The claims take these meanings from site/src/rules/terms.stet, which has its own numbers and calls none of the code. So a rule that's meant to change has to be changed in both places.

The rules work on figures that are proved to be rounded to the nearest hundredth of a degree, knot or meter. So a swing within 0.01° of the limit may count either way. The proofs say that an answer is right when there is one, and don't rule out the page stopping with an error.

## What's only tested
- Reading her files: the columns, times, ranges, empty lines and gaps, the limits on sails and watches, and the line that a refusal names. So are the order of her names, and that each reading keeps its own values, sail and watch when files are pooled. Generated runs of openings and removals are compared with opening the same files afresh.
- That no stretch has a reading within the margins of a turn or a sail change that a file records, in whole rows or not, on generated files. With a row in a hundred left out at random, the Biscay log keeps its 120 steady hours and its 111 cells won. With 1, 10 or 30 in a hundred left out, none of its stretches has a moment when the crew were maneuvering.
- Her logs on the page, by the cases that the owner gave, up to a file of 60 days. That takes about 5 seconds to open, and under a fifth of a second to brush. If one cell has tens of thousands of stretches, brushing it takes up to 5 seconds.
- That her clicks are forgotten just when the log changes, on a tour of the ways to change it or her files. That a sail's name shows whole or not at all, in ten widths of window from 320 to 1,920 pixels.
- That our three logs keep their ledgers and their stretches, by counts and sums.
- The trigonometry of the true wind, which also decides the tack, and the leveling of a stretch's speed.
- That these definitions find real maneuvers. In the three-week log and six other simulated weeks, no stretch has a moment when the crew were turning or changing sail. On the three-week log, at least 85% of the winners are within 0.1 knot of the simulation's truly fastest sail.
- That a line on the speed chart isn't broken needlessly, that chart's targets and their speeds made good, and the count of cells that a brush makes change hands.
- That the controls make the right brush, and all that's drawn, including that a cell with no winner has no color. Page tests read the figures and drawings back against the example's answers, which were worked out by hand. On the Biscay log, under 16 brushes, they compare every cell and boundary, the counts and the ledger's kept seconds with a plain model, and open some of the boundaries to compare their stretches, wedges and dots.

## Choices that the brief left open
- The log has a reading every 10 seconds. Leeway, heel and current are left out.
- A change of course isn't a turn unless the compass swings over 8° in 30 seconds, so a stretch can hold the first or last 8° of a slow one.
- A swing is timed at the later of its two readings. A reading that's near both a turn and a sail change is put down to the sail change.
- A dropout's row records a sail change or a tack if its sail, or the side of its awa, isn't that of the whole row before. It records a swing if it's either one of the swing's two readings.
- A filled-in reading counts in a swing like any other, so a change of over 8° across a dropout of three is a turn, though its two rows are 40 seconds apart.
- A stretch lasts at least 3 minutes, and its wind holds to 2 knots and 8°, and its speed to 1.5 knots. It ends on the hour and at a change of watch, so that a brush takes all of it or none. Scraps that this leaves too short count as unsettled.
- A whole stretch counts in the cell of its mean wind, even if some of its readings are in the next.
- Night is 20:00 to 06:00 by the ship's clock.
- A knot more wind is worth more than most sail changes, so each stretch's speed is *leveled* to the middle of its cell, by the slope of the designer's predicted speeds. The simulated boat is built on the same predictions, so this works better here than it would at sea.
- Nothing corrects for waves, darkness or crew, and no lead is tested for significance. That's what the brushes are for.
- A reload keeps which of our logs is open, and forgets the brushes.
- The log is read a passage at a time, in pages of two hours from its start. If her logs have no boundary, the page opens on the cell with the most stretches.
- A watch stays unticked by its name, until its last file is removed.
- A sail's name shrinks to fit its cell on one line, where the cells are at least 40 pixels wide. In narrower ones, a long name may wrap.
- In the log, a name that doesn't fit its stretch is left out, so part of a name never looks like a whole one.
- Each row of a file has as many cells as its header. The downloaded example is dated 2000-01-01.

## The code
In site/src, rules/ has the analysis and its claims, with no vars or views. logs/ makes up our logs and reads hers, state.stet has what's been chosen, and views/ draws it.

The page uses Stet's look, data table, range slider, tooltips, icons, and the file button and drop zone of uploads, whose queue it leaves out since nothing is sent. It leaves out extra/zoomable, since dragging the log already reads it and the charts fit whole, and extra/panes, since the panels rearrange by the window's width. The ledger is a description list and not a data table, because it's a sum whose lines mustn't be sorted, and her passages are a plain list in the order they were sailed.
