# Reviews

## 2027-01-09, at 6bee6a1
One small bug was found. No panic was seen, and no remark that was false of the rows that were read.

### What was tried
- 4,800 pictures and their scripts, from 600 invented stations in ten climates, with gaps, both
  units, and mixes of `--through`, `--about`, `--recent` and `--callouts`. None failed or took over
  0.3 s, and the first four cards always found room. Four more were looked at in a browser.
- 400 stations for `--recent`: the lead is recent, the rest keep their order, and the picture is the
  same with the rows shuffled and those after `--through` removed.
- Odd files (a byte order mark, CRLF, CR, UTF-16, quotes, the same file twice, one cut short),
  odd numbers, dates, titles and options, and the years 0 and 9999. 9,999 years with an all-time
  record tied on every day of the last took 12 s.
- `--out` by a link, a copy and a pipe, and the gaps that README.md and NOTES.md name.

### Bug: with `--recent`, rain can lead before a streak that ties with it
This is minor, since it takes at least 122 years of rain readings. Save this as tie.py:

    from datetime import date, timedelta
    print("date,high,low,rain")
    for n in range((date(2026, 8, 1) - date(1890, 1, 1)).days):
        d = str(date(1890, 1, 1) + timedelta(n))
        usual = 100 if d[:7] == "1900-07" else 70 if d >= "2026-07-12" else 60
        high = {"2026-01-05": 75, "2026-07-30": 71}.get(d, usual)
        print(d, high, 40, {"1895-07-01": 5, "2026-07-30": 3}.get(d, 0), sep=",")

Then run `python3 tie.py | thisyear chart - --script --recent 7`.

- **Right answer:** it opens with "20 warm days in a row. Jul 12 to Jul 31." NOTES.md says, "If
  recent remarks score the same and have their rings on one date, temperature leads before rain."
  The streak and the wet day both score 150, and both rings are on July 30. The tie can be seen by
  moving the rain: on July 29 the streak leads, and on July 31 the rain does.
- **What it did:** it opens with "Wettest day in 131 years. Jul 30: 3.00 inches.", and the streak
  isn't mentioned at all.

### For the owner to decide
Each of these follows the rules as they're written, but could hurt on air. All were seen, and none
gives a warning unless it says so. "The sample" is `thisyear sample --seed 14`.

1. **A file that's cut off in its last cell can set a record.** With no rain column, a last line of
   `2026-07-04,80,5` gives "Daily record low broken. Jul 4: low of 5°."
2. **A record can be "broken" because the real one is missing.** Give the sample a high of 105 on
   2026-07-20, and it says "Warmest day in 32 years". Remove the rows for 1993-07-27 and 1993-07-29,
   and it says "All-time record high broken".
3. **`--recent` can drop an all-time record from the script and the picture.** Give the sample 92
   and 72 for July 1 to 20, 2026, with a high of 112 on July 3 and a low of 79 on July 19. With
   `--through 2026-07-20 --recent 7`, "23 warm days in a row" leads, and the 112° is gone.
4. **One missing rain reading silences the drought after it.** Make the sample dry for June to August
   2026. Through August 31, it says "108 dry days in a row. … Longest in at least 59 years." Blank
   June 3, and it gives only the 18 days before that, and nothing of the 89 since.
5. **A record on a drought's last day hides the drought.** With those 108 dry days and a high of 110
   on August 31, the drought isn't mentioned, even with `--callouts 30`. A drought that's still going
   on is always dated today, so record heat today can take it off the air.
6. **Some wrong readings are within the limits.** With `--units metric`, the missing-rain code 999.9
   gives "All-time rain record broken. May 5: 999.9 mm." A metric file with no day over 80 mm is
   accepted without `--units`, and gives "December rain record broken. … 113.80 inches."
7. **`--out` can replace the station's file if that came through a filter.**
   `grep -v ^1967 a.csv | thisyear chart - -o a.csv` leaves a.csv holding the picture.
8. **Ditto marks in a column that isn't read swallow rows.** That's valid CSV for a cell of several
   lines. Add a notes column to the sample, with `"` on 2026-09-10 and 2026-09-11. The second row
   is lost, and with it "Wettest day in 16 years".
9. **Nine days with no highs split a heat wave,** and each half got a callout. Eight days didn't.
10. **The picture can have fewer callouts than the script,** with a warning. The sample loses 14
    cards at `--callouts 25`. With the usual six, one picture in 2,858 lost its last card.

## 2027-01-09, second review, at bfa0100
The code is the same as in the review above, so its bug and its ten cases still stand. One more small
bug was found. No panic was seen. "The sample" is `thisyear sample --seed 14`.

### What was tried
- Saving: 13 odd paths for `--out`, by name and through a pipe, a write cut short, a full standard
  output, twelve runs saving to one file at once, and a station's file that grows during the run.
- 4,000 pictures against their scripts, from 500 stations of 2 to 100 years in seven climates,
  including monsoon, polar and the wettest, with many in January and with up to 40 callouts. None
  failed or took over 0.6 s, and no card said anything that its script didn't.
- 500 of them measured in Chromium, with Liberation Sans. No words overran a card or the page, or met
  other words, a ring or a dotted line, and no card covered a bar or a ring.
- The normal highs, read back from pictures in those climates. They were within 1.3 °C of plain
  15-day averages, and exactly average weather made no streak of its own.
- Titles with markup, control characters and bad UTF-8, which all gave well-formed SVG. Stray quotes,
  spreadsheet leftovers, mistyped years, and the gaps in NOTES.md that the first review left.

### Bug: `--out` can replace the station's file when that file is standard input
This loses data, but it's minor, since it also takes the slip of naming that file in `--out`. It's
close to case 7 above, but here there's no filter or pipe: the program reads the file itself. The
program refuses a line above the headings, so this skips one:

    { echo '# Riverton'; thisyear sample --seed 14; } > a.csv
    { read -r banner; thisyear chart - -o a.csv; } < a.csv

- **Right answer:** it exits with 1, says "--out names the station's file", and leaves a.csv alone.
  Rule 9 in NOTES.md is that "`--out` never replaces the file that was charted".
- **What it did:** it exits with 0 and says nothing. a.csv holds the picture, and the readings are
  gone.

The same happens to a plain `thisyear chart - -o a.csv < a.csv` if a logger adds a row at the wrong
moment. With a row added 0 to 19 ms after the start, 3 runs of 20 lost the file.

### For the owner to decide
As above, these follow the written rules, all were seen, and none gives a warning unless it says so.

11. **One old missing reading can put a cooler day on air in place of today's hotter one.** Give the
    sample highs of 101 on 2026-07-20 and 104 on 2026-07-22. With `--through 2026-07-22 --recent 7`,
    it leads with "Warmest day in 32 years. Jul 22: high of 104°." Blank the high of 1998-01-15, and
    it leads with "Warmest day in 23 years. Jul 20: high of 101°." The 104° isn't mentioned, even
    with `--callouts 30`. The whole year's script, without `--recent`, also gives the 101°.
12. **A storm that takes out the thermometer isn't reported.** End the sample with
    `2026-09-11,,,9.00`. The picture stops at September 10, and `--recent 7` leads with a warm
    streak. It takes `--through 2026-09-11` to get "All-time rain record broken".
13. **The legend's years can be far more than the rain's.** Blank the sample's rain before 2025, and
    August's "normal 3.58" becomes "normal 0.74", which is one year's total, under "Normal,
    1996–2025". Blank it before 2021, and five years give "All-time rain record broken" and four
    monthly records, under "Records, 1967–2025".
14. **Temperature normals can come from far fewer years than it seems.** Remove the sample's rows
    from 1996-01-02 to the end of 2023. Two years and a day are still "Normal, 1996–2025". On the
    whole sample, `--normals 1931-1970` averages four years, which the legend shows but a script
    doesn't. `--normals 1931-1960` is rightly refused, but with "there are no earlier years to
    compare with", though the file has 59.
15. **A file that leaves dry days blank gets one rain callout a year,** since it's all one wet spell.
    With `--about rain --callouts 30`, the sample has 11, and with each 0.00 blanked it has one.
16. **A rain column under another heading is ignored.** With `precipitation` or `Rain (in)`, the
    sample's script loses its three rain remarks, including its first, and it exits with 0.
17. **A mistyped year can blank the script.** Change the sample's last date to 2028-12-31. That's
    taken for the current year, and it prints no remarks and exits with 0.
18. **A common font overruns the cards.** The style sheet's last resort is `sans-serif`. With the
    sample's picture set in DejaVu Sans, five of its six headlines run out of their cards, and one
    is cut to "Wettest day in 6 year" by the next card.
