# This Year Against the Records

`thisyear` helps a television weather team put this year in context. It reads decades of a weather
station's daily readings, and draws this year's highs and lows over the normal and record ranges,
with each month's rain below. It picks the few remarks most worth making on air, such as "Coldest
day in 14 years", and puts them in the picture, which is a 1920×1080 SVG. It can also print them as
a script for a presenter to read.

## Running it
These commands build the program, invent sixty years of weather, and draw the last of those years:

    stet build -o thisyear
    ./thisyear sample --seed 14 > station.csv
    ./thisyear chart station.csv --title "Riverton against the records" -o year.svg

Open year.svg in a browser to see the picture. To get its remarks as text, best first, add
`--script`:

    ./thisyear chart station.csv --script

That prints:

    Wettest day in 16 years. Sep 11: 2.79 inches. Last as wet on Apr 11, 2010.
    25 warm days in a row. Dec 25, 2025 to Jan 18. Highs averaged 11.2° above normal.
    Wettest day in 6 years. Aug 12: 2.43 inches. Last as wet on Sep 3, 2019.
    Daily record high broken. Mar 22: high of 71°. Beats 64° in 1985.
    Coldest day in 14 years. Feb 2: high of 16°. Last as cold on Jan 11, 2012.
    Daily rain record broken. Mar 2: 1.08 inches. Beats 0.55 inches in 2025.

For today's broadcast, `--recent` opens with the latest news. This shows the year as it stood on
October 15, and asks for three remarks:

    ./thisyear chart station.csv --script --through 2026-10-15 --recent 7 --callouts 3

The first is the best remark of the last seven days, though the other two score better:

    Daily record warm low broken. Oct 13: low of 62°. Beats 58° in 2008.
    Wettest day in 16 years. Sep 11: 2.79 inches. Last as wet on Apr 11, 2010.
    25 warm days in a row. Dec 25, 2025 to Jan 18. Highs averaged 11.2° above normal.

`--normals 1991-2020` chooses the years that the normals average, and `./thisyear chart --help`
lists all the options. The program exits with 1 for a bad file, or options that don't suit it, and
with 2 for a malformed option.

### Using your own station
A station's file is CSV, in °F and inches, or with `--units metric` in °C and millimeters:

    date,high,low,rain
    2026-07-03,88,67,T
    2026-07-04,91.5,,0.42

Rows come in any order, and the rain column is optional. NOAA's headings (DATE, TMAX, TMIN, PRCP)
work too, and other columns are ignored. A blank, an `M` or an absent row is a missing reading, and
`T` is a trace of rain, which counts as none. To read standard input, give `-` as the file.

## How remarks are chosen
A **remark** is something true about a day, a month, a streak of warm or cool days, or a run of dry
days. Each has a **score**, which says how much it's worth mentioning. A remark that's chosen is a
**callout**. In the picture, its words are on a **card**, and a dotted line joins that to a
**ring**, which is a small circle on the date that it's about.

A **spell** is one stretch of warm, cold, wet or dry weather, such as a heat wave or a storm. Only
the best-scoring remark of each spell, and of each date, goes on the **shortlist**. There a daily
record or a streak takes a **discount** for repeats: it loses 12% of its score for each better one
of the same kind, such as another record high, so that other stories get a turn. The usual callouts
are the best six after that, or as many as `--callouts` asks for.

Rain and temperature compete for the same callouts, unless `--about rain` or `--about temperature`
allows only one. Of two remarks that score the same, the one whose ring is later wins, and on one
date temperature wins over rain.

`--recent DAYS` puts one remark ahead of the rest, which is called the **lead**. With `--recent 7`,
that's the best remark from the last date shown and the six days before it. The picture has the
same callouts as the script.
- DAYS is a whole number, 1 or more. Days before January 1 add nothing.
- A streak, a month or a dry spell is as recent as the date after its "to", wherever its ring is.
- The lead has the best score before any discount. `--about` applies to it, and it counts toward
  `--callouts`.
- The usual callouts follow in their usual order, apart from any about the lead's spell or its
  ring's date, and the next best fill those places. If no remark is recent, they're all as usual.

## Limits
**A mistake in the file can reach the air.**
- Make sure that a download is complete. The last line needs no line ending, so a file that's cut
  off in its last cell can't be recognized. A low of 59 would be read as 5, and could be called a
  record.
- A missing-rain code of 999.9 mm, or a file in the wrong units, can pass for real readings.
- Ditto marks (`"`) in a column that isn't read swallow rows, and rain under a heading other than
  `rain` or `PRCP` is ignored.
- A date that's mistyped with a later year makes that the year that's shown.

**Missing readings change what's said.**
- A record is the most extreme reading on file, so a day that's missing could have beaten it.
- Temperature normals can rest on far fewer years than the legend spans.
- A missing high or low holds a spell open for a week. So eight days with ordinary lows and no highs
  don't split a heat wave, but nine do, and each half may then get a callout.
- A wet spell ends only after two days in a row with readings of no rain, so however many readings
  are missing between two storms, they share a callout.
- If dry days are left blank, all the rain makes one long wet spell.
- A dry spell that follows a missing reading gets no remark, however long it lasts.

**A remark can be left out, or not fit.**
- A record on a drought's last day can hide the drought, since one date gets one callout.
- With `--recent`, the lead replaces any callout from its own spell or date, even an all-time
  record.
- A card that finds no room is left out of the picture, with a warning, but its remark stays in the
  script.
- Text widths are estimated for Arial, so a much wider font could overrun a card.

**`--out` can't recognize every station's file.** It refuses to replace the file that you name to
be charted, any file with a line that's a row of headings with date, high and low columns, under any
of their names, and a file that it can't read to find out. Only those headings protect a file that
comes through a pipe or a filter. One with no headings, with other names for them, with tabs or
semicolons for commas, or that's compressed or in UTF-16 isn't recognized, and would be replaced.

## What's proved
`stet prove` checks that the statements below hold for every input. The proofs cover which remarks
are found and chosen, where cards go, and the rain's figures. They take the rows that were read, the
options, the last date shown and the temperature normals as given. Unless a rule says otherwise, the
words and the drawing are only tested. That includes the N of "in N years", and every date and
number as it's written out.

**Remarks**
- Every reading is kept under its own date. None is made up.
- A day's temperature or rain breaks a record only if it's beyond every earlier reading on file, for
  that date or for all time. It ties only if it equals the record, and the words then say "tied" and
  "Matches". If several days hold the record, the latest is named.
- A date's record comes only from the same month and day, and two dates share a place on the
  calendar only if they have the same month and day. So leap days shift nothing.
- A day is the warmest, coldest or wettest since some date only if every day between has a reading,
  and none was as warm, as cold or as wet. The warmest or coldest of the year needs the same of
  every other day in the year so far.
- A day is the warmest, coldest or wettest "in at least N years" only if its column has a gap after
  an older reading, and every day since the gap has a reading that fell short. So no day in the
  whole years since then was as extreme, whatever the missing readings were.
- A monthly rain record is the most that was measured in that month of any earlier year. Its latest
  holder is named, and no holder has a missing day. This year's month breaks it only with more, and
  ties it only with the same and no missing day, and its words are then "tied" and "Matches". The
  remark is dated the month's first wettest day.
- Every day of a dry spell has a reading of no rain, and the spell can't be extended at either end.
  It's the longest since the day that its years are counted from, whatever fell on days with no
  reading.
- Every day of a streak has a high beyond normal on its side, and the streak can't be extended at
  either end. Its total departure is the exact sum of its days', and its date is the one this year
  that's furthest from normal.
- The figure in "6.2° above normal", for a day or for a streak's average, is the nearest tenth to
  the exact one, with a half going to the larger.
- Every remark that these rules and NOTES.md allow is found, and no other. Asking for rain or for
  temperature finds just that kind.

**Choosing**
- No two callouts are from the same day, or from the same spell. NOTES.md says when a warm or cold
  spell ends. A streak, a month or a dry spell counts as being from the day that its ring marks.
- Missing readings can't split a warm or cold spell in two, in a year that never lacks highs or lows
  for more than a week in a row. They can never split a wet spell, and rain was measured between any
  two dry spells that have remarks.
- A remark is left off the shortlist only for one from its own day or spell that scores better, or
  the same and doesn't lose the tie.
- Wherever scores are the same, the later ring wins, and on one date temperature wins over rain.
  Which of two temperature remarks, or two rain remarks, wins on one date isn't proved. That scores
  which are equal on paper come out the same is only tested.
- The usual callouts are the shortlist's best after the discount for repeats, best first. There are
  as many as were asked for, if it has that many. The scores themselves are only tested.
- With `--recent`, if a remark is recent and a callout is allowed, a recent remark comes first. No
  other recent one scores better, or the same and wins the tie. The other places go to the
  shortlist in its usual order, less any remark from the lead's day or spell.
- Without `--recent`, or with no recent remark, the usual callouts are chosen. There are never more
  than were asked for, with a lead or without.

**Cards**
- The cards that find room stay in the chart, clear of each other and of the area reserved for each
  date's weather. That those areas cover what's drawn is only tested. A card's dotted line and its
  ring can overlap the weather.

**Rain**
- A blank or an `M` in the rain column is read as missing. A month's total is given as complete only
  if no day is missing.
- A month's total adds up its own days, through the last date shown. Its normal averages all the
  complete months in the normal years, and no others. It has a normal just when at least a third of
  those years have it complete.
- Complete totals and normals are rounded to the nearest hundredth of an inch or whole millimeter,
  with an exact half going up. An "at least" figure is never more than was measured.

## What's only tested
Some jobs are tested, but not proved. They are reading the options and the rest of the file,
protecting files from `--out`, choosing the last date shown and the normal years, and working out
the temperature normals and the scores. So are the rest of the wording and all of the drawing,
including the rain's labels and the note "Rain readings from". `stet test --scripts` runs the tests.

- src/main.tests and the files in src/command/ run the whole command, and compare what it prints
  and saves with exact answers. This page's two sample scripts are among them.
- test/fact_check.py checks every remark's words, and one callout for each spell, against 78
  stations' files. They cover both units, fractions of a degree, missing readings, years of closure,
  leap and common years, and years that aren't over. test/rain_model.py works out each station's
  rain remarks, and every spell that has one has to be in the script with `--about rain`. Each
  station is checked with `--recent` too, and its picture has to have its script's callouts.
- test/picture_check.py reads the same stations' pictures back. Every bar, both bands, the axis, each
  callout's anchor and the rain have to be within half a pixel, and no card may cover them.
- src/chart.tests reads pictures back with their style sheet, for one fixed station and for random
  years. Nothing but a ring is drawn over the bars, rings are hollow with a radius of 10, and cards
  hold their words in Arial. Warm is orange, cold is blue, and each swatch has its own band's color.
  Rain is green and a dry spell tan, and no ring or dotted line crosses a label in a rainy year.
  No browser is used: src/viewer.tests knows only the SVG and CSS that the picture has today, and
  fails on any other.
- src/remarks.tests loses readings from random years, and checks each day's "in N years" and "in at
  least N years" against the readings with none lost.
- src/shortlist.tests checks spells and the choice of remarks for random years, and
  src/rain_chart.tests checks the rain panel's figures for random stations.
- test/samples.sh checks that rain takes a sixth to a third of the callouts in samples 1 to 100, and
  that all their cards find room. It also checks that 71 of them lead with a remark from the week
  through October 15, and that those pictures' cards find room too.
- test/overwrite.sh checks that `--out` can't replace the station's file, however either is named.
  src/command/saving.tests checks which files it refuses, for random headings among other lines.
- test/run.sh charts 9,999 years.

It isn't proved that the program never panics: arithmetic and indexes that the compiler couldn't
prove safe are checked at run time.
