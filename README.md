# This Year Against the Records

`thisyear` draws a year of daily highs and lows over the normal and record ranges, as a 1920×1080
SVG for television. It calls out the few records and spells most worth mentioning, such as "Coldest
day in 14 years", and shows each month's rain accumulating below.

## Running it
Build it with `stet build -o thisyear`, and then try it on invented weather:

    ./thisyear sample --seed 14 > station.csv
    ./thisyear chart station.csv --title "Riverton against the records" -o year.svg
    ./thisyear chart station.csv --through 2024-08-15 --normals 1991-2020 -o august.svg
    ./thisyear chart station.csv --script --callouts 3

The last one prints the remarks for a presenter to read. `./thisyear chart --help` lists the options.

A station's file is CSV, in °F and inches, or with `--units metric` in °C and millimeters:

    date,high,low,rain
    2026-07-03,88,67,T
    2026-07-04,91.5,,0.42

Rows come in any order, and the rain column is optional. NOAA's headings (DATE, TMAX, TMIN, PRCP)
work too, and other columns are ignored. A blank, an `M` or an absent row is a missing reading.
It exits with 1 for a bad file and 2 for a bad option.

## What's proved
- A remark that a record was broken has a reading beyond every earlier one on file, for that date
  or for all time. A remark that it was tied has a reading that equals the record.
- A date's record comes only from the same month and day, and two dates share a place on the
  calendar only if they have the same month and day. So leap days shift nothing.
- A remark of warmest or coldest since a date, or of the year, has a reading for every other day in
  that time, and none was as warm or as cold.
- No two chosen remarks are from the same spell. Finding where spells end is only tested.
- Callouts stay in the chart, clear of each other and of the areas reserved for the weather. That
  those areas cover what's drawn is only tested.
- A month's rain total is treated as exact only if no day is missing from it.
- A complete month's rain, and the average of the months that make a normal, are rounded to the
  nearest hundredth of an inch or whole millimeter, with an exact half going up. An "at least" figure
  is never more than was measured. Adding up a month's days, choosing the months for a normal and
  writing the figures into the picture are only tested.

## What's only tested
Reading the file, the temperature normals, streaks, scores, that remarks worth making are found and
placed, their wording (including the count of years), and the drawing. test/fact_check.py checks the
words and cards in finished pictures against the station's file, src/rain_chart.tests checks the
rain panel's figures for random stations, and test/run.sh charts 9,999 years.
Text widths are estimated for Arial, so a much wider font could overrun a card.
