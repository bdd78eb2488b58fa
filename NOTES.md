# Notes

## Open questions
None.

## Rules that must always hold
1. Tying a record, for temperature or for rain, is never called breaking it.
2. A leap day never shifts another date: March 1 is compared with, and drawn at, March 1.
3. "Warmest since" or "coldest since" is said only if every day between has a reading, and none of
   them was as warm or as cold. Every "in N years" and "in at least N years" is true, whatever the
   missing readings were.
4. One spell of weather, of any kind, earns at most one callout. Missing readings never split a wet
   spell.
5. A callout's card and its words never cover the weather or another card, and never leave the
   chart.
6. A callout's ring and its dotted line have to reach the reading, so they may overlap the weather.
   But nothing but a ring is drawn over this year's bars, and neither the ring nor the dotted line
   of a rain callout crosses a label.
7. A missing rain reading never passes for a dry day.
8. Every rain normal and complete total in the picture is the figure nearest to the exact one from
   the station's file, and every figure for degrees above or below normal is the nearest tenth.
9. "At least" never claims more rain than was measured.
10. `--out` never replaces the file that was charted, or any file that has a station's headings.
11. With `--recent`, if there's a recent remark to make and a callout is allowed, the script opens
    with a recent remark.
12. There are never more callouts than `--callouts` allows.

## Other rules
These are the ones that neither SPEC.md nor README.md gives.

**The file**
- A file is refused for a repeated date, a low above its high, a row with too many or too few cells,
  or two date, high, low or rain columns.
- It's refused for a reading outside −98 to 150 °F, −95 to 65 °C, or 0 to 80 in (2,000 mm). That
  keeps codes such as -99 from becoming records.
- Temperatures may have two decimal places and rain three. More is refused, since rounding could
  make or unmake a tie.
- Without `--through`, the year is that of the file's last temperature, and not the clock's. The
  last date shown is that year's last with any reading, even one of no rain. Rain in a later year
  is neither shown nor called out.

**Normals**
- Normals average the thirty years before the one that's shown, or as many as there are. Each date
  needs 20 highs and 20 lows within a week of it, which is about two years, or the file is refused.
- The normal years, and the years of records in the legend, begin and end with a year that has a
  temperature. A break in the middle isn't shown. Rain normals use the same years, so rain from the
  years before the first temperature isn't in them.
- A date's normal is kept to hundredths, and a day's departure is the exact difference from it. A
  reading is beyond normal if it's at least 0.05° past it.

**Remarks**
- A day goes by its high and a night by its low, so "coldest day" means the lowest high.
- A remark about temperature needs a reading that's beyond normal, and one about a day's or a
  month's rain needs 0.25 inches or 6 mm. A daily record needs five earlier readings for the date,
  an all-time record five years of them, and "in N years" two whole years, rounded down.
- A remark is true as of its own date, but an all-time record that has fallen again isn't mentioned.
- A day's "in at least N years" comes with "Readings complete since" the day after the gap. Its
  years are counted from that day, and it otherwise qualifies and scores as "in N years" does.
- Remarks compare and write rain exactly: inches with two decimals, or three if needed, and
  millimeters with only the decimals that they need. They use all the rain on file, even from years
  before the first temperature.
- A monthly rain record needs that month complete in five earlier years. A month with no readings
  at all holds nothing, even a record of 0. If this year's month has a missing day, its remark says
  "at least".
- A dry spell is ten days or more. It may begin in an earlier year, and its date is its last day.
  Its years are counted to that from the last day of the latest run that was as long, with every
  reading between. If looking back meets a missing reading first, or the file's start, they're
  counted from the first wet day after that, and it says "at least". With no such day before the
  spell, or under two years, there's no remark.
- A streak is seven days or more, and its highs are beyond normal by a full degree on average. It
  may begin in the year before, and a missing day ends it. If several of its days are the most
  unusual, its ring marks the first. That day, the full degree and the streak's score all go by
  unrounded departures, so an average of 0.95° is no streak.

**Spells and scores**
- A warm or cold spell ends after two days in a row with neither a high nor a low beyond normal on
  its side. Days with no readings don't end it. Once highs or lows have been missing for over a
  week, a day goes by the reading that it has.
- The remarks dated within a wet spell, including a month's, share one callout. Wet, dry, warm and
  cold spells are separate, even where they overlap.
- Scores are compared to twelve decimal places, and daily rain records by the same share, with as
  many earlier readings, tie.
- All-time rain records, and "in N years" for a wet day or a dry spell, score as they do for highs.
  A monthly rain record ranks below every all-time record and above every daily one.

**The picture**
- The record band shows the records as they stood when the year began.
- February 29 has its own column, which is left without a bar in a common year.
- A rain callout's ring is in the rain panel, where a dry spell's days are shaded.
- A month with no rain normal has no dashed line. One with missing rain is labeled "at least", and
  its total is rounded down.
- If the first rain reading is in a later year than the legend's records begin, the picture says
  "Rain readings from" that year, under the rain panel and clear of all other words. With no rain
  reading through the last date shown, it doesn't.
