# Notes

## Open questions
None.

## Rules that must always hold
1. Tying a record is never called breaking it.
2. A leap day never shifts another date: March 1 is compared with, and drawn at, March 1.
3. "Warmest since" or "coldest since" is said only if every day between has a reading, and none of
   them was as warm or as cold.
4. One spell of weather earns at most one callout.
5. A callout's card and its words never cover the weather or another card, and never leave the
   chart. Its ring and its dotted line have to reach the reading, so they may overlap the weather.
6. A missing rain reading never passes for a dry day.
7. Every rain normal and complete total in the picture is the figure nearest to the exact one from
   the station's file.
8. "At least" never claims more rain than was measured.
9. `--out` never replaces the file that was charted, or any file that has a station's headings.
10. Every figure for degrees above or below normal is the nearest tenth to the exact one.
11. Nothing but a callout's ring is drawn over this year's bars.
12. "In N years" and "in at least N years" are true, whatever the missing readings were.
13. One wet spell earns at most one callout, and missing readings never split it.
14. Tying a rain record is never called breaking it.
15. Neither the ring nor the dotted line of a rain callout crosses a label.
16. With `--recent`, if there's a recent remark to make and a callout is allowed, the script opens
    with a recent remark.
17. There are never more callouts than `--callouts` allows.

## Other rules
- Without `--through`, the year is that of the file's last temperature, and not the clock's. The
  last date shown is that year's last with any reading, even one of no rain. Rain in a later year
  is neither shown nor called out.
- A warm or cold spell ends after two days in a row with neither a high nor a low beyond normal on
  its side. Days with no readings don't end it.
- A wet spell ends after two days in a row with readings of no rain. The remarks dated within it,
  including a month's, share one callout. Wet, dry, warm and cold spells are separate, even where
  they overlap.
- A missing high or low holds a warm or cold spell open for a week. After that, a day goes by the
  reading that it has. So eight days with ordinary lows and no highs don't split a heat wave, and
  nine do.
- A record is the most extreme reading on file, and needs no complete history. Only "since", "in N
  years" and "of the year" need every day between.
- If looking back for a day as extreme meets a missing reading first, and its column has an older
  one, the remark is "in at least N years", with "Readings complete since" the day after that gap.
  Its years are counted from that day, and it otherwise qualifies and scores as "in N years" does.
  The days before a column's first reading aren't a gap.
- Normals average the thirty years before the one that's shown, or as many as there are. Each date
  needs 20 highs and 20 lows within a week of it, which is about two years, or the file is refused.
- The normal years, and the years of records in the legend, begin and end with a year that has a
  temperature. Rain normals use the same years. A break in the middle isn't shown.
- The record band shows the records as they stood when the year began.
- February 29 has its own records and its own column, which is left without a bar in a common year.
- A day goes by its high and a night by its low, so "coldest day" means the lowest high.
- A date's normal is kept to hundredths, and a day's departure is the exact difference from it. A
  reading is beyond normal if it's at least 0.05° past it.
- A departure, or the exact average of a streak's, is rounded once, when it's put into words. An
  exact half goes to the larger figure, both above and below normal.
- A remark about temperature needs a reading that's beyond normal, and one about a day's or a
  month's rain needs 0.25 inches or 6 mm. A daily record needs five earlier readings for the date,
  an all-time record five years of them, and "in N years" two whole years, rounded down.
- Remarks compare and write rain exactly: inches with two decimals, or three if needed, and
  millimeters with only the decimals that they need. They use all the rain on file, even from years
  before the first temperature.
- A monthly rain record needs that month complete in five earlier years. The record is the most
  measured in that month of any earlier year, and its latest holder is named. If any holder has a
  missing day, there's no remark. A month with no readings at all holds nothing, even a record of 0.
- This year's month counts through the last date shown. With a missing day it says "at least", and
  can break the record but not tie it. The remark's date is its wettest day, or the first of
  several.
- A dry spell is a whole run of ten days or more with readings of no rain. It may begin in an
  earlier year, and its date is its last day. Its years are counted to that from the last day of the
  latest run that was as long, with every reading between. If looking back meets a missing reading
  first, or the file's start, they're counted from the first wet day after that, and it says "at
  least". With no such day before the spell, or under two years, there's no remark.
- A streak is seven days or more with highs beyond normal on one side, by a full degree on average.
  It may begin in the year before, and a missing day ends it. Its ring marks its most unusual day
  this year, or the first of several. That day, the full degree and the streak's score all go by
  unrounded departures, so an average of 0.95° is no streak.
- A remark is true as of its own date, but an all-time record that has fallen again isn't mentioned.
- If several days hold a record, the latest is named.
- One day gets at most one callout, even if it set a warm, a cold and a rain record.
- A spell's callout is its best-scoring remark. A daily record or a streak then loses 12% of its
  score for each better one of the same kind, such as another record high, so that other stories get
  a turn.
- The later ring wins a tie in scores, and on one date temperature wins over rain. That goes for a
  spell's callout, for the order after the discount, and for the lead. Scores are compared to twelve
  decimal places, and daily rain records by the same share, with as many earlier readings, tie.
- With `--recent`, the lead takes the callout for its spell and for its ring's date, even from a
  remark that scores better. The other places go to the rest of the usual callouts, in their usual
  order, going as far down that order as it takes to fill them.
- All-time rain records, and "in N years" for a wet day or a dry spell, score as they do for highs.
  A monthly rain record ranks below every all-time record and above every daily one. Rain takes a
  sixth to a third of the callouts in samples 1 to 100.
- Rain and temperature compete for the same callouts, unless `--about` allows only one of them.
  There are six by default. Any that find no room are left out of the picture, with a warning, but
  stay in the script.
- A rain card is green, or tan for a dry spell. Its ring marks its date in the rain panel, where a
  dry spell's days are shaded.
- A month's normal rainfall is the average of its complete months in the normal years. It has no
  normal, and no dashed line, unless it's complete in at least a third of the years that the
  legend's normal spans. Normals and complete totals are shown to the nearest hundredth of an inch
  or whole millimeter, and an exact half goes up.
- If the first rain reading is in a later year than the legend's records begin, the picture says
  "Rain readings from" that year, under the rain panel and clear of all other words. With no rain
  reading through the last date shown, it doesn't.
- A month with missing rain is labeled "at least", and its total is rounded down. A trace counts as
  no rain. Rain from the years before the first temperature isn't in the normals.
- A file is refused for a repeated date, a low above its high, or a reading outside −98 to 150 °F,
  −95 to 65 °C, or 0 to 80 in (2,000 mm). That keeps codes such as -99 from becoming records.
- It's refused too for two date, high, low or rain columns, or a row with too many or too few cells.
- A last line with no line ending is read like any other, since people type in today's row by hand.
- Temperatures may have two decimal places and rain three. More is refused, since rounding could
  make or unmake a tie.
