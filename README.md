# Which Sail Was Faster

This page tells an ocean racing navigator which sail was fastest in each wind, from her boat's instrument logs. It works out the true wind, cuts out the turns, sail changes and unsettled moments, and compares the sails on what's left. It runs in the browser with no server, and comes with three made-up logs.

- A **stretch** is a few minutes or more of steady sailing under one sail.
- A **cell** is one square of the map, 2 knots of true wind by 10° of wind angle. A **boundary** lies between two neighboring cells that different sails win.
- A **brush** narrows the charts to some wave heights, hours or crew watches.
- **Leveling** scales a stretch's speed to the middle of its cell, by our boat designer's predicted speeds, so that a sail gets no credit for a little more wind.
- The **ledger**, headed "Every second", says how much of the log was kept, and why the rest was discarded.

## Find the faster sail
The page is written in Stet, whose pages are experimental. Start it from this folder:

    stet run --watch

1. Open http://127.0.0.1:8080/?log=example, which is four hours of sailing in round numbers. The map has two colored cells, won by the C0 (the code zero) and the A3 (the reaching kite).
2. Click the A3's cell, at 12–14 kn and 110–120°. Below the map, the page says "The A3 beats the C0 by 0.16 kn", and lists the four stretches behind that.
3. Click **Night**. Now "The C0 beats the A3 by 0.30 kn", and the cell keeps the A3's color in one corner. You can also brush by dragging across the bars, or by unticking a watch.
4. Click the stretch that began on "Day 1, 20:24". The log below turns to it, and says "Kept as steady". A click elsewhere in the log shows that moment's wind, and what became of it.

The **Log** menu also has two simulated passages, which fill much more of the map. By keyboard, the arrows move among the cells, and Tab goes on to a cell's boundaries. In the log, left and right step a minute, and down and up step one reading.

## Open a log of your own
Save each passage as a UTF-8 CSV file, with commas between its values and decimal points in its numbers. Click **Open logs**, or drop the files on the page. They join any that are open, and are pooled as "Your logs". Nothing leaves the browser. For a file to try, click "What goes in a file, with an example", and download the worked example.

A file has a row, or *reading*, every ten seconds. Its header names these columns once each, in any order, and others are ignored.

| Column | What it holds |
|-|-|
| time | The ship's clock, as 2027-03-01 09:50:00, on a multiple of ten seconds, and later than the row before |
| heading | 0 to 360 degrees |
| boat_speed, aws | Boat speed and apparent wind speed, 0 to 100 knots |
| awa | Apparent wind angle, -180 to 180 degrees, negative to port |
| waves | 0 to 30 meters |
| sail, watch | Your own names, of up to 6 and 20 characters |

## Where it can mislead you
- Leveling can hand a cell to the slower sail, since our designer's predictions weren't made for your boat. Compare a stretch's Logged and Leveled speeds. Our simulated boat is built on those predictions, so leveling works better there than at sea.
- Any text is a sail's name, so "#N/A" can win a cell, and names that look alike, such as "FR0" and "fr0", can be rivals.
- Two lone quotes in an ignored column, such as ditto marks, swallow the rows between them with no message.
- Filling in a row that has one empty value replaces its other values too, even if they record a stall.
- A dead run whose awa crosses 180° is cut as gybes, though the heading never moves.
- The wave brush goes by a stretch's mean, so a stretch with a few rough minutes can count as Flat.
- The hours brush can't span 06:00, so it can't choose a watch from 04:00 to 08:00.
- A wrong boat speed isn't noticed, unless it reads as a stopped boat.
- Nothing corrects for leeway, heel, current, waves, darkness or crew, and no lead is tested for significance.

## The rules
The sentences in bold must always hold. The proofs start from a log's readings, rounded to the nearest hundredth, and end at the figures that the page is given to draw. That rounding is proved, and lets a swing within 0.01° of its limit count either way. The proofs don't rule out the page stopping with an error. The true wind's trigonometry, which also decides the tack, is only tested, and so are leveling and all that's drawn.

### Opening files
**The same files give the same map, stretches and ledger, however they were opened.** The open passages can't overlap, or last over 60 days in all. If one file is refused, none that was chosen with it is opened, and the open files stay as they were. Otherwise opening or removing a file loses no other.

Those rules are proved of the list of open files. That a file reads the same whatever else is open, that one within the limits is accepted, and that pooling keeps each reading's values are only tested, as are these:
- A passage lasts from its first row until ten seconds after its last.
- Your files may together have 10 sails and 6 watches. Your names replace ours, in alphabetical order, and your times show their dates.
- A line with no value in it is skipped, even above the header. Each other row has as many values as the header, though any but its time may be empty.
- A row with an empty value has its other values checked, but its sail and watch aren't listed or counted.
- A file that has no rows, or breaks its format or a limit, is refused. The message gives its name, what's wrong and any first bad line, counting skipped lines too.

### Dropouts and gaps
A row is *whole* if it has no empty value. A *dropout* is one, two or three readings between two whole rows of a passage, each missing or not whole. Any longer run is a *gap*, all of it, and so is any run at a passage's start or end.

A dropout is filled in with all the values of the row before it, and is then treated like any other sailing. **A log with no dropout is left as it was recorded, and a filled-in reading never passes for a recorded one.** It's proved that each dropout is filled in so and marked, and that no other reading changes. It's only tested that every file goes through this, and that the page shows and counts the marks.

A dropout stays a gap, wherever it lies, if one of its rows records a turn or a sail change. A row does so if its sail, or the side of its awa, isn't that of the whole row before, or if it's either end of a swing. So **no stretch has a reading within the margins of a turn or a sail change that your file records, in whole rows or not.** The *margins* are the minutes before and after that the table below gives. The step that turns such a row into a gap, with its margins, is proved. Finding those rows, and taking the rest of the dropout with them, are only tested, on generated files.

### Stretches
**No stretch includes a turn, a sail change, a gap or parts of two passages.** A turn is a tack, a gybe, or a swing of over 8° between two readings at most 30 seconds apart, and is timed at the later one. A slower change of course isn't a turn. Filled-in readings count, so a maneuver that a dropout hides is timed at the whole row after it, and a change of over 8° across a dropout of three is a turn.

A reading is discarded for the first of these reasons that fits it.

| The ledger's line | The readings on it |
|-|-|
| No readings | Those in a gap |
| Near a gap or an end | The 3 minutes before a gap or a passage's end, and the 4 after a gap or its start |
| Sail changes | The 3 minutes before a sail change, and the 4 after |
| Turns | The minute before a turn, and the 2 after |
| Unsettled | Any other that's in no stretch, since none can begin at it |

A stretch lasts at least 3 minutes. Its wind holds to 2 knots and 8°, its heading to 8°, and its speed to 1.5 knots. **It has no reading with a boat speed under 1.00 knot,** but the readings around such a one aren't cut with it. It runs for as long as it can, but ends on the hour and at a change of watch, so that a brush takes all of it or none. All of its readings have its sail and tack, and its wind, waves and logged speed are their means.

All of this is proved of the log once its dropouts are dealt with. That it finds real maneuvers is only tested, on nine simulated weeks, and on one with up to 30 rows in a hundred left out.

### The map and the speed chart
A whole stretch counts in the cell of its mean wind, if it passes the brushes. A sail's speed there is the mean of its leveled speeds, weighted by time, to a hundredth of a knot.

**A sail wins a cell only when a rival also has enough time there, and untested cells stay blank.** The "Enough time" menu says how long that is. A sail wins exactly when it has that time and is faster than every rival that has, so a dead heat has no winner, and a lead of 0.01 knot has one.

Those rules are proved, and so are these:
- The boundaries and the counts of cells won follow from the winners.
- A cell or a boundary lists just its own stretches, once each, and judging them afresh gives the map's winners.
- On the speed chart, a sail's line has its speed in just the cells where it has enough time, and the best line has the fastest of those. No line skips a cell.
- Each bar of a brush has the time that the other two brushes let through.

The speed chart's targets, that its lines aren't broken needlessly, and the count of cells that change hands are only tested. So is that at least 85% of the Atlantic log's winners are within 0.1 knot of the simulation's truly fastest sail.

### The ledger
**Kept and discarded seconds add up to the passages' lengths, and no second is counted twice.** The time between passages isn't counted. All of that is proved. So is that each second is on the right line under any brush, and that "In the charts" is the time in all of the cells.

### The page
These are only tested. The tests read the page back against answers that were worked out by hand, and against a plain model of the Biscay log under 16 brushes.
- Night is 20:00 to 06:00 by the ship's clock. A watch stays unticked by its name, until its last file is removed.
- A log opens on a boundary with many stretches. If yours have no boundary, they open on the cell with the most.
- When another log comes to be shown, your clicks are forgotten, but the brushes and Enough time carry over. Opening or removing a file while your logs stay shown keeps your cell or boundary.
- Removing your last file returns to the Atlantic log. A reload keeps which of our logs is open, and forgets your files and the brushes.
- The log is read a passage at a time, in pages of two hours from its start.
- A sail's name shows whole or not at all. On the map it shrinks to one line, or may wrap in a cell under 40 pixels wide. In the log it's left out where it doesn't fit.
- The downloaded example is dated 2000-01-01.

A file of 60 days takes about 5 seconds to open, and a fifth of a second to brush, or up to 5 seconds if one cell has tens of thousands of stretches.

## The code
    stet test       # runs the tests, some of which need Chromium
    stet prove      # proves the claims
    stet release    # writes the site to site/dist

| In site/src | What it has |
|-|-|
| logs/ | Our made-up logs (sources.stet), the reader of the navigator's files (log_file.stet), and the pool of them (own_logs.stet) |
| rules/ | The analysis and its claims, with no vars or views. A log goes through dropouts.stet, maneuvers.stet, cutting.stet, stretch.stet, contest.stet and sail_map.stet. log_page.stet has the two hours that she's reading |
| rules/terms.stet | What the claims' words mean. It has its own numbers and calls none of the code, so a rule has to be changed in both places |
| state.stet | The log, brushes and clicks that she has chosen, the functions that change them, and all that follows from them |
| app.stet, views/ | The page and its panels, which read state.stet. words.stet and times.stet write their text |

A file's tests lie beside it, and those that span several files are named for their subject. They share the helpers in rules/samples.tests, logs/sample_files.tests and views/page_helpers.tests. logs/sources.tests pins the figures of our logs, and state.tests has the plain model.

The page uses Stet's look, data table, range slider, tooltips, icons, and the file button and drop zone of uploads, whose queue it leaves out since nothing is sent. It leaves out extra/zoomable, since dragging the log already reads it and the charts fit whole, and extra/panes, since the panels rearrange by the window's width. The ledger and her passages aren't data tables, because neither should be sorted.
