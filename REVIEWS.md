# Reviews
Bugs 1 to 3 have since been fixed, and so have points 2 and 6. The owner has left the other points as they are.

## 2027-01-09, at 195494a
Two bugs, both in opening her own files. Neither touches our three logs.

**What I tried,** on the built page in Chromium:
- 100 generated files with maneuvers, dropouts and gaps, under 350 steps of opening, removing and brushing. Every winner, lead and ledger line, and the stretches of a cell at each step, matched a separate model of the rules.
- Some 60 odd files: line ends, quotes, encodings, bad numbers and times, the years 1 and 9999, one row, no whole row, a file cut short, one joined to another, and the same one twice.
- Replacing a file, dropping files and a folder, switching logs, reloading, sorting, dragging off a chart, the downloaded example, a phone's width and 400 random steps. Nothing panicked.
- 60 days as one file (2 s to open), as 1,440 files (5 s), and as 240 MB with 60 more columns (13 s).

Below, the header is `time,heading,boat_speed,aws,awa,waves,sail,watch`, with a row every ten seconds. march.csv runs from `2027-03-01 09:50:00,90,5,12,90,1,FR0,Anna` to 10:29:50, with only the time changing.

### Bugs
**1. A stretch can begin at a turn or a sail change that the file records, and win a cell with that time.**
- *Input.* Open march.csv with a file that runs from `2027-06-01 22:00:00,90,5.5,12,90,1,MH0,Ben` to 22:17:50, except for `2027-06-01 22:03:50,90,5.5,,90,1,FR0,Ben`, which has no aws and the other sail.
- *Right answer.* The file changes from the FR0 to the MH0 at 22:04:00. No stretch may include a sail change (SPEC.md), and the 4 minutes after one are cut (README.md). So the MH0 has 7 minutes, from 22:08:00, and the cell is blank. The page says just that if the row's aws is 12.
- *What it did.* It kept 11 minutes from 22:04:00, and said "The MH0 beats the FR0 by 0.46 kn".
- *With a turn.* In march.csv, make the row at 09:53:50 `130,5,,90,1,FR0,Anna`. A swing is timed at its later reading, so there's a 40° turn at 09:54:00. A stretch begins at 09:54:00, which is "Kept as steady". With the aws, it begins at 09:56:20. An awa of -90 in place of the swerve is kept too.
- *In mid-passage.* In march.csv, make the heading 130 from 10:10:00 on, and give the rows from 10:11:50 to 10:12:10 the MH0 and no aws. A stretch begins at 10:12:20, as the FR0 goes back up, and Sail changes is 0 s. With the aws, it begins at 10:16:20.

README.md allows filling in a row that "would be cut anyway", but not what follows from it here, which breaks a rule that it says must always hold.

**2. A file with an empty row above its header is refused, for a wrong reason.**
- *Input.* march.csv with `,,,,,,,` as its first line, which is how a spreadsheet saves an empty top row. A line with one space does the same.
- *Right answer.* It opens as march.csv does: "A line with nothing in any cell is skipped" (README.md). That line is skipped below the header, and a wholly empty one is skipped above it.
- *What it did.* It said "refused at line 1: the header has no time column", though the header has one.

### For the owner to decide
I saw each of these. They follow the rules as written, or nearly, but could mislead her.
1. **One empty value throws away the rest of its row.** In march.csv, give the rows from 10:10:00 to 10:10:20 a boat speed of 1 and no waves. That stall is filled in at 5 knots, inside a steady stretch. If waves are logged only every 40 s, three speeds in four are replaced so. The list of passages gives the seconds filled in, but a cell's evidence doesn't, and calls the speed "Logged".
2. **A stopped boat counts as steady sailing.** With `90,0,13,112,1,FR0,Anna` throughout march.csv, as from a fouled paddle wheel, the FR0 is credited with 0.00 kn, and an MH0 beats it by 5.46 kn.
3. **Names that look alike are different sails.** "fr0" beats "FR0", as README.md says it may. So does an "FR0" that ends in a no-break space, and "The Génois beats the Génois" when the accent is encoded in two ways.
4. **The wave brush goes by a stretch's mean,** and nothing limits how far its waves vary. A stretch with 14 minutes at 0.2 m and 4 at 3.5 m is all charted as Flat.
5. **A dropout moves or makes a maneuver.** If three rows with no aws record a new sail from 10:10:00, the old sail's stretch runs to 10:07:30, and not 10:07:00. And a drift of 1.5° a reading for a minute, which isn't a turn, is cut as one if its first three rows are missing.
6. **Her logs open on whatever she last clicked in ours.** After a click on a boundary of the Atlantic's, march.csv opens on "No boundary at 70°" with no stretches, where README.md says that it opens on the busiest cell.

## 2027-01-09, at 3a5872d
A second look at the same code, where the first didn't go. One new bug, a small one in what's drawn, which changes no figure. The numbers go on from above, and the header and march.csv are the same. june.csv runs from `2027-06-01 22:00:00,90,5.5,12,90,1,MH0,Ben` to 22:29:50.

**What I tried,** on the built page in Chromium:
- The speed chart's lines, wedges and targets, the brushes' bars, and the cells that change hands. Under 200 random brushes, on the Atlantic and on 20 days with 10 sails and 6 watches, they matched a separate model that was fed the listed stretches.
- All 61 of the Atlantic's boundaries by mouse, at 1,440 and 390 pixels. The map and a brush's slider by keyboard, brushing by touch, Back, and a double click on Remove.
- Sorting by each column, and scrolling, tabbing and brushing through a list of 240 stretches. None was out of reach.
- The ticket's cases 1 to 7, the edges of the map, of a turn and of enough time, a three-way tie, a leap day, and names that look like HTML. Six-letter names stay on one line in the map at 1,440 pixels.
- Four 60-day files, among them one with three rows in four partly empty, and one with 28,797 stretches in a cell. Each opened in about 4 s, and nothing afterward took 2 s. Nothing panicked.

### Bugs
**3. The log labels a short stretch with another sail's name.**
- *Input.* A file runs from `2027-03-01 10:00:00,90,5,12,90,1,A2,Anna` to 11:59:50, with the sail `A2 XL` from 10:30:00 to 10:40:50. In a window 1,440 pixels wide, click the stretch that began at 10:34:00.
- *Right answer.* The log labels it A2 XL, as the table does, or shows that the name doesn't fit.
- *What it did.* It labeled it "A2", centered and with no sign of a cut, between two real stretches of the A2. Only the color differs, and the reading beside the traces names no sail. At 390 pixels, the same happens to a stretch of 12 minutes.

**Bug 1 also happens at a stretch's end.** In march.csv, make the row at 10:27:00 `90,5,,90,1,MH0,Anna`. The FR0's stretch runs right up to that sail change, and Sail changes is 0 s. With the aws, it ends at 10:24:00.

### For the owner to decide
I saw each of these. The first three can give her a wrong map with little or no warning.

7. **Leveling can hand a cell to the slower sail.** Use `90,7,8.7,100,1,FR0,Anna` throughout march.csv, and `90,7.5,10.1,103,1,MH0,Ben` throughout june.csv. The true winds are 12.1 and 13.9 kn, and "The FR0 beats the MH0 by 0.17 kn". That's right for our boat, but wrong for one that's near her top speed and gains little from more wind. With 7 knots under both sails in those winds, the FR0 leads by 0.65 kn, in the deepest color. The page does say that the predictions aren't for her boat, but not which wins depend on them.
8. **Two lone quotes in an ignored column swallow the rows between them.** Add a `note` column to march.csv, with a ditto mark `"` at 10:00:00 and at 10:20:00. It opens with no message, 1,200 s become "No readings", and the cell that it shares with june.csv goes blank. With the marks at 10:10:00 and 10:10:10, the second row is filled in unread, even if it records another sail and a 40° swerve, and it's kept as steady. That is how CSV is defined, so it takes a file that wasn't saved by a spreadsheet. One mark alone refuses the file, as does a position such as `47°30'12"N`.
9. **A placeholder counts as a sail.** With `#N/A` or `-` as june.csv's sail, "The #N/A beats the FR0 by 0.46 kn".
10. **A dead run is cut as gybes.** In march.csv, give an aws of 8, and an awa of 179 and -179 in alternate minutes. The heading never moves, but nothing is kept, and Turns is 1,980 s. One -180 in a file of 180s, which is the same direction, costs 190 s.
11. **A file that yields nothing blames the brushes.** Keep only march.csv's rows on the minute, or name its sail only in the first row. It opens, and with nothing brushed the map says "No steady sailing matches these conditions". Only the ledger and the log show why.
12. **Changing Enough time can change the boundary that she's reading,** until she has clicked the map. Biscay opens on "The A2 gives way to the A5 at 16 kn". Choose 20 min to see whether that holds, and the evidence, the speed chart and the log jump to "The C0 gives way to the A3 at 8 kn".
13. **The hours brush can't span 06:00,** so she can't choose the watch from 04:00 to 08:00. Dragging from the 04:00 bar to the 07:00 bar chooses 07:00–05:00.
