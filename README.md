# This Year Against the Records

`thisyear` draws a year of daily highs and lows over the normal and record ranges, as a 1920×1080
SVG for television. It calls out the few records and spells most worth mentioning, such as "Coldest
day in 14 years" or "July rain record broken", and shows each month's rain accumulating below.

## Running it
Build it with `stet build -o thisyear`, and then try it on invented weather:

    ./thisyear sample --seed 14 > station.csv
    ./thisyear chart station.csv --title "Riverton against the records" -o year.svg
    ./thisyear chart station.csv --through 2024-08-15 --normals 1991-2020 -o august.svg
    ./thisyear chart station.csv --script --callouts 3 --about rain
    ./thisyear chart station.csv --script --through 2026-10-15 --recent 7

The last two print the remarks for a presenter to read, best first. Rain and temperature compete for
the same callouts, unless `--about rain` or `--about temperature` allows only one.
Of two remarks that score the same, the later ring wins, and on one date temperature wins over rain.
`./thisyear chart --help` lists the options. A card that finds no room is left out of the picture,
with a warning, but its remark stays in the script.

`--recent DAYS` leads with the latest news. With `--recent 7`, the script opens with the best remark
from the last date shown and the six days before it, and the picture has the same callouts.
- DAYS is a whole number, 1 or more. Days before January 1 add nothing.
- A streak, a month or a dry spell is as recent as the date after its "to", wherever its ring is.
- The lead has the best score before any discount for repeats. `--about` applies to it, and it
  counts toward `--callouts`.
- The usual callouts follow, apart from any about the lead's spell or its ring's date. If no remark
  is recent, they're all as usual.

A station's file is CSV, in °F and inches, or with `--units metric` in °C and millimeters:

    date,high,low,rain
    2026-07-03,88,67,T
    2026-07-04,91.5,,0.42

Rows come in any order, and the rain column is optional. NOAA's headings (DATE, TMAX, TMIN, PRCP)
work too, and other columns are ignored. A blank, an `M` or an absent row is a missing reading.
It exits with 1 for a bad file, or options that don't suit it, and 2 for a malformed option.

`--out` won't replace a station's file. It refuses any file with a line that's a row of headings
with date, high and low columns, under any of their names, and a file that it can't read to find
out. **That's all that protects a file that comes through a pipe or a filter.** One with no
headings, with other names for them, with tabs or semicolons for commas, or that's compressed or in
UTF-16 isn't recognized, and would be replaced.

One spell of weather gets at most one callout, and a missing high or low holds a spell open for a
week. So eight days with ordinary lows and no highs don't split a heat wave, but nine do, and each
half may then get a callout. A wet spell ends only after two days in a row with readings of no rain,
so however many readings are missing between two storms, they share a callout.

**Make sure that a download is complete.** The last line needs no line ending, so a file that's cut
off in its last cell can't be recognized. A low of 59 would be read as 5, and could be called a
record.

## What's proved
The proofs cover which remarks are found and chosen, where cards go, and the rain's figures. They
take the rows that were read, the options, the last date shown and the temperature normals as given.
Unless a rule says otherwise, the words and the drawing are only tested. That includes the N of "in
N years", and every date and number as it's written out.

A record is the most extreme reading on file, so a day that's missing could have beaten it.

**Remarks**
- Every reading is kept under its own date. None is made up.
- A day's temperature or rain breaks a record only if it's beyond every earlier reading on file, for
  that date or for all time. It ties only if it equals the record, and the words then say "tied" and
  "Matches". If several days hold the record, the latest is named.
- A date's record comes only from the same month and day, and two dates share a place on the
  calendar only if they have the same month and day. So leap days shift nothing.
- A day is the warmest, coldest or wettest since some date only if every day between has a reading,
  and none was as warm, as cold or as wet. The warmest or coldest of the year needs the same of
  every other day in the year so far.
- A day is the warmest, coldest or wettest "in at least N years" only if its column has a gap after
  an older reading, and every day since the gap has a reading that fell short. So no day in the
  whole years since then was as extreme, whatever the missing readings were.
- A monthly rain record is the most that was measured in that month of any earlier year. Its latest
  holder is named, and no holder has a missing day. This year's month breaks it only with more, and
  ties it only with the same and no missing day, and its words are then "tied" and "Matches". The
  remark is dated the month's first wettest day.
- Every day of a dry spell has a reading of no rain, and the spell can't be extended at either end.
  It's the longest since the day that its years are counted from, whatever fell on days with no
  reading.
- Every day of a streak has a high beyond normal on its side, and the streak can't be extended at
  either end. Its total departure is the exact sum of its days', and its date is the one this year
  that's furthest from normal.
- The figure in "6.2° above normal", for a day or for a streak's average, is the nearest tenth to
  the exact one, with a half going to the larger.
- Every remark that NOTES.md allows is found, and no other. Gaps in the file rule some out: a dry
  spell that follows a missing reading gets none, however long it lasts. Asking for rain or for
  temperature finds just that kind.

**Choosing**
- No two callouts are from the same day, or from the same spell as NOTES.md defines it. A streak, a
  month or a dry spell counts as being from the day that its ring marks.
- Missing readings can't split a warm or cold spell in two, in a year that never lacks highs or lows
  for more than a week in a row. They can never split a wet spell, and rain was measured between any
  two dry spells that have remarks.
- Callouts come from a shortlist. A remark is left off it only for one from its own day or spell
  that scores better, or the same and doesn't lose the tie.
- Wherever scores are the same, the later ring wins, and on one date temperature wins over rain.
  Which of two temperature remarks, or two rain remarks, wins on one date isn't proved. That scores
  which are equal on paper come out the same is only tested.
- The usual callouts are the shortlist's best after the discount for repeats, best first. There are
  as many as were asked for, if it has that many. The scores themselves are only tested.
- With `--recent`, if a remark is recent and a callout is allowed, a recent remark comes first. No
  other recent one scores better, or the same and wins the tie. The other places go to the
  shortlist in its usual order, less any remark from the lead's day or spell, even an all-time
  record.
- Without `--recent`, or with no recent remark, the usual callouts are chosen. There are never more
  than were asked for, with a lead or without.

**Cards**
- The cards that find room stay in the chart, clear of each other and of the area reserved for each
  date's weather. That those areas cover what's drawn is only tested. A card's dotted line and its
  ring can overlap the weather.

**Rain**
- A blank or an `M` in the rain column is read as missing. A month's total is given as complete only
  if no day is missing.
- A month's total adds up its own days, through the last date shown. Its normal averages all the
  complete months in the normal years, and no others. It has a normal just when at least a third of
  those years have it complete.
- Complete totals and normals are rounded to the nearest hundredth of an inch or whole millimeter,
  with an exact half going up. An "at least" figure is never more than was measured.

## What's only tested
Reading the options and the rest of the file, the choice of the last date shown and of the normal
years, the temperature normals, the scores, the rest of the wording, and all of the drawing,
including the rain's labels and the note "Rain readings from".

- test/fact_check.py checks every remark's words, and one callout for each spell, against 78
  stations' files. They cover both units, fractions of a degree, missing readings, years of closure,
  leap and common years, and years that aren't over. test/rain_model.py works out each station's
  rain remarks, and every spell that has one has to be in the script with `--about rain`. Each
  station is checked with `--recent` too, and its picture has to have its script's callouts.
- test/picture_check.py reads the same stations' pictures back. Every bar, both bands, the axis, each
  callout's anchor and the rain have to be within half a pixel, and no card may cover them.
- src/chart.tests reads pictures back with their style sheet, for one fixed station and for random
  years. Nothing but a ring is drawn over the bars, rings are hollow with a radius of 10, and cards
  hold their words in Arial. Warm is orange, cold is blue, and each swatch has its own band's color.
  Rain is green and a dry spell tan, and no ring or dotted line crosses a label in a rainy year.
  No browser is used: src/viewer.tests knows only the SVG and CSS that the picture has today, and
  fails on any other.
- src/remarks.tests loses readings from random years, and checks each day's "in N years" and "in at
  least N years" against the readings with none lost.
- src/shortlist.tests checks spells and the choice of remarks for random years, and
  src/rain_chart.tests checks the rain panel's figures for random stations.
- test/samples.sh checks that rain takes a sixth to a third of the callouts in samples 1 to 100,
  and that all their cards find room. It also checks that 71 of them lead with a remark
  from the week through October 15, and that those pictures' cards find room too.
- test/overwrite.sh checks that `--out` can't replace the station's file, however either is named.
  src/main.tests checks which files it refuses, for random headings among other lines.
- test/run.sh charts 9,999 years.

It isn't proved that the program never panics: arithmetic and indexes that the compiler couldn't
prove safe are checked at run time. Text widths are estimated for Arial, so a much wider font could
overrun a card.
